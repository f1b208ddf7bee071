// Three parts, which are 1, 0 and 0 and can each be 0 or 1, and last their total, which is 1 and
// can go up to `most`. Each goal is a position and the number that's wanted there.
fn settled(goals: [(Size, Int)], most: Int = 2) -> List<Int> {
  var spans = List.filled_by(3, at => {
    Span { from: at, to: at + 1, number: Int(at == 0), least: 0, most: 1 }
  })

  spans.push(Span { from: 0, to: 3, number: 1, least: 1, most })
  settle(edit spans, 4, goals.map(((span, number)) => Goal { span, least: number, most: number }))
  spans.map(span => span.number)
}

test "a goal that's met already changes nothing" {
  expect settled([(0, 1), (1, 0), (3, 1)]) == [1, 0, 0, 1]
}

test "an earlier goal comes first, and the parts still add up" {
  expect settled([(0, 0), (1, 0), (2, 0)]) == [0, 0, 1, 1]
  expect settled([(2, 1), (0, 1), (3, 1)]) == [1, 0, 1, 2]
  expect settled([(2, 1), (3, 1), (0, 1)]) == [0, 0, 1, 1]
}

test "a goal that can't be met is approached, and later ones don't undo that" {
  expect settled([(3, 9), (0, 0)], most: 9) == [1, 1, 1, 3]
  expect settled([(3, 9), (0, 0)]) == [0, 1, 1, 2]
}
