test "places are an even number from 20 to 100,000" {
  expect Places.of(each(20, 22, 99_998, 100_000)) is not none
  expect Places.of(each(-20, 0, 18, 19, 21, 99_999, 100_001, 100_002)) is none
}
