import ./rules/fixtures { through }
import ./rules/point { Point }

test "a path has a move for each line, and closes a loop" {
  open: Line = [Point(1.26, 2.0), Point(3.0, -4.5)]
  expect path([open, through([(0, 0), (5, 0), (0, 5), (0, 0)])]) == "M1.3 2L3 -4.5M0 0L5 0L0 5Z"
}

test "a box has its margin on every side" {
  expect box_around(through([(30, 50), (10, 90), (70, 60)]), 5.0) == "5 45 70 50"
}
