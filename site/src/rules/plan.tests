test "a new stretch starts wherever the source jumps" {
  expect stretches_of([4, 5, 6, 2, 3, 3]) == [
    Stretch { at: 0, from: 4, length: 3 },
    Stretch { at: 3, from: 2, length: 2 },
    Stretch { at: 5, from: 3, length: 1 },
  ]
  expect stretches_of([]).is_empty()
}
