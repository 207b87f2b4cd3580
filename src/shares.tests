test "a total is shared in proportion to the weights" {
  expect share_out(60, [1.0, 0.0, 2.0, 3.0]) == [10, 0, 20, 30]
}

test "rounding errors don't pile up, so thin shares are spread out" {
  expect share_out(10, [1.0, 1.0, 1.0]) == [3, 4, 3]
  expect share_out(2, List.filled(6, 1.0)) == [0, 1, 0, 0, 1, 0]
}
