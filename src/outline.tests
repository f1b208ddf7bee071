import ./samples { drawn, outline_of }

test "a heading is added inside a subtotal, after a line, or after a whole page" {
  var outline = Outline.new()
  expect outline.add(0, :subtotal, "Profit") == 1
  expect outline.add(1, :line, "Sales") == 2
  expect outline.add(1, :line, "Tax") == 3
  expect outline.add(2, :note, "Costs") == 3
  expect outline.add(2, :page, "Cash flow") == 5
  expect drawn(outline) == "Income statement(Profit(Sales Costs() Tax)) Cash flow() Balance sheet()"
}

test "an account goes by the sign of each balance only if it's marked" {
  var outline = outline_of("Cash Overdraft")
  expect outline.line_for("1920", 5) is none

  outline.place("1920", Placement { debit: 1, credit: 1 })
  expect outline.line_for("1920", each(-5, 0, 5)) == 1

  outline.place("1920", Placement { debit: 1, credit: 2 })
  expect outline.line_for("1920", 0) == 1 and outline.line_for("1920", -0.01) == 2

  outline.unplace("1920")
  expect outline.line_for("1920", 5) is none
}

test "an account stays with its line when headings are added above it" {
  var outline = outline_of("", "Cash")
  outline.place("1920", Placement { debit: 2, credit: 2 })
  _ = outline.add(0, :line, "Sales")
  expect outline.line_for("1920", 5) == 3
}

test "signs are turned for a whole section, and a new heading follows them" {
  var outline = outline_of("A(a) B(b)")
  outline.flip_signs(4)
  _ = outline.add(4, :line, "c")
  expect outline.headings.filter(each => each.positive_side is :credit).map(each => each.title)
    == ["B", "b", "c"]
}
