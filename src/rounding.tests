// Returns the rounded subtotal of these amounts, followed by its rounded lines.
fn rounded_with_total(amounts: [Money]) -> List<Int> {
  var cells: List<Cell> = [
    Cell { parent: none, level: 0, is_sum_of_parts: true, exact: amounts.sum() },
  ]
  for exact in amounts {
    cells.push(Cell { parent: 0, level: 1, is_sum_of_parts: false, exact })
  }

  round(edit cells)
  cells.map(cell => cell.rounded)
}

test "a half is rounded away from zero" {
  expect nearest(499.99) == 0 and nearest(500) == 1 and nearest(2500) == 3
  expect nearest(-499.99) == 0 and nearest(-500) == -1 and nearest(-2500) == -3
}

test "lines that already add up are left at their nearest" {
  expect rounded_with_total([1100, 2800, -900]) == [3, 1, 3, -1]
  expect rounded_with_total([]) == [0]
}

test "the lines that were closest to halfway give way" {
  expect rounded_with_total([1300, 1450, 1400]) == [4, 1, 2, 1]
  expect rounded_with_total([1700, 1550, 1600]) == [5, 2, 1, 2]
}

test "a tie goes to the earlier line, and a whole thousand never moves" {
  expect rounded_with_total([5000, 0, 400, 400, 400, 400]) == [7, 5, 0, 1, 1, 0, 0]
}

test "a subtotal that gives way passes that on to its lines" {
  var cells: List<Cell> = [
    Cell { parent: none, level: 0, is_sum_of_parts: true, exact: 0 },
    Cell { parent: 0, level: 1, is_sum_of_parts: true, exact: 1400 },
    Cell { parent: 1, level: 2, is_sum_of_parts: false, exact: 1100 },
    Cell { parent: 1, level: 2, is_sum_of_parts: false, exact: 300 },
    Cell { parent: 0, level: 1, is_sum_of_parts: false, exact: 1300 },
    Cell { parent: 0, level: 1, is_sum_of_parts: false, exact: -2700 },
  ]
  round(edit cells)
  expect cells.map(cell => cell.rounded) == [0, 2, 1, 1, 1, -3]
}

test "credits are rounded just as debits are" (hundreds: List<i8>) {
  debits = rounded_with_total(hundreds.map(count => Money(Int(count) * 100)))
  credits = rounded_with_total(hundreds.map(count => Money(Int(count) * -100)))
  expect credits == debits.map(number => -number)
}

test "a page's sections that come to zero give way among themselves" {
  expect rounded_with_total([1000, -500, -500, 300, 400]) == [1, 1, 0, -1, 0, 1]
  expect rounded_with_total([0, 450, -450, 400, -400, 300, 300]) == [1, 0, 0, 0, 0, 0, 1, 0]
}

test "if that leaves a run out of balance, the sections follow their running total" {
  expect rounded_with_total([300, 300, 1400, -1400]) == [1, 0, 1, 1, -1]

  // The 1,000 takes the running total from -500 to 500.
  expect rounded_with_total([300, 300, -1100, 1000, 1400, -1400]) == [1, 0, 1, -1, 1, 1, -1]
  expect rounded_with_total([-300, -300, 1100, -1000, -1400, 1400]) == [-1, 0, -1, 1, -1, -1, 1]
}

test "the worked example in rounding/pins.stet is laid out and settled as it says" {
  var cells: List<Cell> = [
    Cell { parent: none, level: 0, is_sum_of_parts: true, exact: 850 },
    Cell { parent: 0, level: 1, is_sum_of_parts: true, exact: 850 },
    Cell { parent: 1, level: 2, is_sum_of_parts: false, exact: 450 },
    Cell { parent: 1, level: 2, is_sum_of_parts: false, exact: 400 },
  ]
  round(edit cells)
  laid_out = lay_out(cells, amounts_of(cells), List.filled_by(4, at => place_of(cells, at)))

  // These are T, a, b, T's own figures and T's tie.
  expect [1, 2, 3, 5, 10].map(at => (laid_out[at].from, laid_out[at].to, laid_out[at].number))
    == [(0, 2, 1), (6, 3, 1), (3, 4, 0), (4, 2, 0), (0, 6, 0)]

  hold_pins(edit cells, [2])
  expect cells.map(cell => cell.rounded) == [1, 1, 0, 1]
}
