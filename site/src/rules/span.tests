test "a span has its first step and not the one that it ends at" {
  span = Span { from: 2, to: 5 }
  expect [1, 2, 4, 5].map(step => span.has(step)) == [false, true, true, false]
  expect [2, 3, 4, 5].map(cut => span.is_split_by(cut)) == [false, true, true, false]
  expect span.length() == 3 and not span.meets(Span { from: 5, to: 6 })
}

test "the runs go right up to both ends" {
  expect Span.runs_in([true, false, false, true, true])
    == [Span { from: 0, to: 1 }, Span { from: 3, to: 5 }]
  expect Span.runs_in([]).is_empty()
}
