// What a researcher decides before anyone starts. Each part is optional.

// It's even so that the two groups can end up the same size.
pub type Places = Int
  where 20 <= it <= 100_000 and it % 2 == 0, "Enter an even number from 20 to 100,000."

pub data Plan { places: Places? = none, deadline: Moment? = none }

// How many of a survey's places have gone.
pub data Uptake { taken: Int, places: Places }

pub fn Uptake.is_full(self) -> Bool { @taken >= @places }
