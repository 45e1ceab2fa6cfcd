test "places are an even number from 20 to 100,000" {
  expect Places.of(each(20, 22, 99_998, 100_000)) is not none
  expect Places.of(each(-20, 0, 18, 19, 21, 99_999, 100_001, 100_002)) is none
}

test "a survey was cut short if it had places or a deadline, and reached neither" {
  noon = Moment.epoch() + 12h
  plans = [
    Plan {},
    Plan { places: 20 },
    Plan { deadline: noon },
    Plan { places: 20, deadline: noon },
  ]
  expect plans.map(it => it.was_cut_short(19, noon - 1ms)) == [false, true, true, true]
  expect plans.map(it => it.was_cut_short(20, noon - 1ms)) == [false, false, true, false]
  expect plans.map(it => it.was_cut_short(19, noon)) == [false, true, false, false]
  expect not Plan { outcome: MainOutcome { name: "Yes", choice_ids: [1] } }.was_cut_short(0, noon)
}

test "the gap that a study would find is rounded up" {
  sizes: List<Places> = [20, 200, 400, 782, 784, 78_398, 78_400, 100_000]
  expect sizes.map(findable_gap) == [63, 20, 14, 11, 10, 2, 1, 1]
}
