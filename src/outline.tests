import ./samples {
  SameDraws, carried_outline, carries_in, carry_to, drawn, outline_of, pins_in, position,
  profit_carries, put, with_pins,
}

test "a heading is added inside a subtotal, after a line, or after a whole page" {
  var outline = Outline.new()
  expect outline.add(0, :subtotal, "Profit") == 1
  expect outline.add(1, :line, "Sales") == 2
  expect outline.add(1, :line, "Tax") == 3
  expect outline.add(2, :note, "Costs") == 3
  expect outline.add(2, :page, "Cash flow") == 5
  expect drawn(outline) == "Income statement(Profit(Sales Costs() Tax)) Cash flow() Balance sheet()"
}

test "an account goes by the sign of each balance only if it's marked" {
  var outline = outline_of("Cash Overdraft")
  expect outline.line_for("1920", 5) is none

  outline.place("1920", Placement { debit: 1, credit: 1 })
  expect outline.line_for("1920", each(-5, 0, 5)) == 1

  outline.place("1920", Placement { debit: 1, credit: 2 })
  expect outline.line_for("1920", 0) == 1 and outline.line_for("1920", -0.01) == 2

  outline.unplace("1920")
  expect outline.line_for("1920", 5) is none
}

test "an account stays with its line when headings are added above it" {
  var outline = outline_of("", "Cash")
  outline.place("1920", Placement { debit: 2, credit: 2 })
  _ = outline.add(0, :line, "Sales")
  expect outline.line_for("1920", 5) == 3
}

test "signs are turned for a whole section, and a new heading follows them" {
  var outline = outline_of("A(a) B(b)")
  outline.flip_signs(4)
  _ = outline.add(4, :line, "c")
  expect outline.headings.filter(each => each.positive_side is :credit).map(each => each.title)
    == ["B", "b", "c"]
}

// Draws the first page after a heading has been shifted.
fn shifted(drawing: Str, title: Str, step: Step) -> Text {
  var outline = outline_of(drawing)
  at = outline.shift(position(outline, title), step)
  expect outline.headings[at].title == title
  drawn(outline).trim_prefix("Income statement(").trim_suffix(") Balance sheet()")
}

test "a heading is shifted with all that's beneath it" {
  expect shifted("A(a) B(b c)", "B", :up) == "B(b c) A(a)"
  expect shifted("A(a) B(b c) d", "A", :down) == "B(b c) A(a) d"
  expect shifted("A(a) B(b c)", "B", :inward) == "A(a B(b c))"
  expect shifted("A(B(b) a) d", "B", :outward) == "A(a) B(b) d"
}

test "a shift that would spoil the outline is refused" {
  expect shifted("A(a) b", "a", each(Step.up, Step.down, Step.inward)) fails Refusal.no_neighbor
  expect shifted("a b", "b", :inward) fails Refusal.under_line
  expect shifted("a b", "b", :outward) fails Refusal.outside_page
  expect shifted("a", "Balance sheet", :inward) fails Refusal.page_inside
}

test "a heading moves to another page, but not under itself" {
  var outline = outline_of("A(B(b))", "C(c)")
  expect outline.move_under(1, each(1, 2)) fails Refusal.under_itself
  expect outline.move_under(2, position(outline, "C")) == 5
  expect drawn(outline) == "Income statement(A()) Balance sheet(C(c B(b)))"
}

test "removing a subtotal keeps its lines and their signs" {
  var outline = outline_of("A(a B(b))")
  outline.flip_signs(1)
  outline.remove(1)
  expect drawn(outline) == "Income statement(a B(b)) Balance sheet()"
  expect outline.headings[1..4].all(each => each.positive_side is :credit)
}

test "removing either line of a marked account unplaces it, and a new line doesn't inherit it" {
  var outline = outline_of("Cash Overdraft")
  put(edit outline, "1920", "Cash", if_credit: "Overdraft")
  outline.remove(each(1, 2))
  _ = outline.add(0, :line, "Overdraft")
  expect outline.placement("1920") is none
}

test "a new line doesn't inherit an account whose saved rule names an id that wasn't given out" {
  id = outline_of("Sales").headings[1].id
  rules = "\"rules\": \{\"1920\":\{\"debit\":{id},\"credit\":{id}}}"
  var outline = json.decode_saved<Outline>(Outline.new().to_json().replace(`"rules": {}`, rules))
  expect outline.rules.has("1920")

  _ = with Random = SameDraws {} { outline.add(0, :line, "Sales") }
  expect outline.headings[1].id == id and outline.placement("1920") is none
}

test "an id that's taken is drawn again" {
  var outline = outline_of("Sales")
  _ = with Random = SameDraws {} { outline.add(0, :line, "Rent") }
  expect outline == outline_of("Sales Rent")
}

test "only an empty page can be removed, and not the last one" {
  var outline = outline_of("a")
  expect outline.remove(0) fails Refusal.outside_page
  outline.remove(2)
  outline.remove(1)
  expect outline.remove(0) fails Refusal.last_page
}

test "moving headings loses none, and every account stays with its line" (
  moves: List<(u8, u8, Step?)>,
) {
  var outline = outline_of("A(a #B(b c)) d", "C(D(e) f)")
  lines = ["a", "b", "c", "d", "e", "f"]
  for line in lines { put(edit outline, line, line) }

  for (from, to, shift) in moves {
    before = copy outline
    at = Int(from) % 12
    moved_to = (if shift is some(step) {
      outline.shift(at, step)
    } else {
      outline.move_under(at, Int(to) % 12)
    }) catch _ {
      expect outline == before
      continue
    }

    expect outline.headings[moved_to].id == before.headings[at].id and outline.headings.size == 12
    for line in lines { expect outline.line_for(line, 1) == position(outline, line) }
  }
}

test "only a section is carried, and never into itself" {
  var outline = carried_outline()
  expect carry_to(
    edit outline,
    each("Capital", "Balance sheet"),
    "Assets",
  ) fails Refusal.not_a_section
  expect carry_to(
    edit outline,
    "Equity",
    each("Result", "Profit", "Sales"),
  ) fails Refusal.carry_loop
  expect carry_to(edit outline, "Assets", "Assets") fails Refusal.carry_loop
  expect outline == carried_outline()
}

test "a move can't put a carried section under a subtotal or a note, or make a loop" {
  var outline = carried_outline()
  equity = position(outline, "Equity")
  total = outline.add(position(outline, "Balance sheet"), :line, "Total")
  carry_to(edit outline, "Equity", "Total")
  if each(false, true) { outline.toggle_note(equity) }

  before = copy outline
  expect outline.move_under(position(outline, "Profit"), equity) fails Refusal.carried_inside
  expect outline.move_under(total, equity) fails Refusal.carry_loop
  expect outline.shift(total, :inward) fails Refusal.carry_loop
  expect outline == before
}

test "a carry follows its section and its line" {
  var outline = outline_of("A(a)", "B(b c)")
  carry_to(edit outline, "A", "c")
  outline.rename(outline.shift(position(outline, "c"), :up), "d")
  outline.rename(outline.move_under(1, position(outline, "Balance sheet")), "C")
  for title in ["B", "C"] {
    outline.flip_signs(position(outline, title))
    outline.toggle_note(position(outline, title))
  }

  expect drawn(outline) == "Income statement() Balance sheet(B(d b) C(a))"
  expect carries_in(outline) == "C>d"
}

fn carries_without(title: Str) -> Text {
  var outline = carried_outline()
  carry_to(edit outline, "Equity", "Assets")
  outline.remove(position(outline, title))
  carries_in(outline)
}

test "removing a heading ends just the carries from it and to it" {
  expect carries_without("Sales") == "Wages>Profit Profit>Result Equity>Assets"
  expect carries_without("Profit") == "Equity>Assets"
  expect carries_without("Result") == "Sales>Profit Wages>Profit Equity>Assets"
  expect carries_without("Equity") == profit_carries
}

test "carries are saved, and an outline with a bad one isn't loaded" {
  outline = carried_outline()
  expect json.decode_saved<Outline>(outline.to_json()) == outline

  // These are a subtotal, a heading that isn't there, and a line that's carried to Profit.
  result = outline.headings[position(outline, "Result")].id
  id = each(outline.headings[position(outline, "Equity")].id, Id(99), outline.headings[1].id)
  bad_line = outline.to_json().replace(`"carried_to": ` + "{result}", `"carried_to": ` + "{id}")
  expect json.decode_saved<Outline>(bad_line) fails _

  // This makes a carried section a part of the subtotal above it.
  var nested = outline_of("A() b c")
  carry_to(edit nested, "b", "c")
  saved = json.encode(nested).replace(`"title":"b","depth":1`, `"title":"b","depth":2`)
  expect json.decode_saved<Outline>(saved) fails _
}

test "a carry is refused just when it would lead back to its section" (tries: List<(u8, u8)>) {
  var outline = outline_of("A(a B(b)) c d", "#E(e) f g")
  sections = ["A", "c", "d", "E", "f", "g"]
  lines = [("a", 0), ("b", 0), ("c", 1), ("d", 2), ("e", 3), ("f", 4), ("g", 5)]
  var goes_to = List<Int?>.filled(sections.size, none)  // the section that has each one's line
  for (from, to) in tries {
    section = Int(from) % sections.size
    (line, its_section) = lines[Int(to) % lines.size]
    var reached: Int? = its_section
    while reached is some(other) and other != section { reached = goes_to[other] }

    if reached is none {
      carry_to(edit outline, sections[section], line)
      goes_to[section] = its_section
    } else {
      expect carry_to(edit outline, sections[section], line) fails Refusal.carry_loop
    }
  }
}

test "a line, a subtotal or a note is pinned and unpinned, but a page isn't" {
  plain = outline_of("A(a #B(b))")
  title = each("A", "a", "B")
  expect pins_in(with_pins(plain, [title])) == [title]
  expect with_pins(plain, [title, title]) == plain
  expect with_pins(plain, ["Balance sheet"]) fails Refusal.no_number
}

test "a pin follows its heading, and goes when that's removed" {
  var outline = with_pins(outline_of("A(a)", "B(b c)"), ["A", "c"])
  outline.rename(outline.shift(position(outline, "c"), :up), "d")
  outline.rename(outline.move_under(1, position(outline, "Balance sheet")), "C")
  outline.flip_signs(position(outline, "C"))
  outline.toggle_note(position(outline, "C"))
  carry_to(edit outline, "C", "d")
  expect pins_in(outline) == ["d", "C"]

  outline.remove(position(outline, "C"))
  _ = outline.add(0, :subtotal, "C")
  expect pins_in(outline) == ["d"]
}

test "pins are saved, and an old outline has none" {
  outline = with_pins(carried_outline(), ["Profit"])
  saved = json.encode(outline)
  expect json.decode_saved<Outline>(saved) == outline

  before_pins = saved.replace(`,"is_pinned":false`, "").replace(`,"is_pinned":true`, "")
  expect json.decode_saved<Outline>(before_pins) == carried_outline()
}
