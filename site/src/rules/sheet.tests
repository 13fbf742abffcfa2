import ./fixtures { through }

const half = Point(100.0, 20.0)

test "a box goes in the middle, unless a line passes through there" {
  expect clear_place([], half) == middle
  expect clear_place([through([(0, 199), (640, 199)])], half) == middle
  expect clear_place([through([(0, 201), (640, 201)])], half) == Point(320.0, 420.0)
  expect clear_place([through([(320, 0), (320, 440)])], half) == Point(100.0, 420.0)
}

test "there's no place for a box on a full sheet" {
  expect clear_place([20, 220, 420].map(y => through([(0, y), (640, y)])), half) is none
}
