// Which wording the next person gets.
import ../share/sides { Pair, Side }

// The newcomer joins the smaller group. If there isn't one, `coin` decides.
pub fn next_side(sizes: Pair<Int>, coin: Side) -> Side {
  claim sizes.at(result) == min(sizes.a, sizes.b)
  claim if sizes.a == sizes.b { result == coin }

  if sizes.a < sizes.b { :a } else if sizes.b < sizes.a { :b } else { coin }
}
