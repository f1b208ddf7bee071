// A Session runs the view with no terminal.
import ./heading
import ./outline { Outline }
import ./samples {
  carried_outline, carries_in, drawn, example, figures_of, open_year, outline_of, pins_in,
  profit_carries, put, squeezed, squeezed_rows, uncarried_outline,
}
import ./printing

const up = "\x1b[A"
const down = "\x1b[B"
const right = "\x1b[C"
const left = "\x1b[D"
const escape = "\x1b"
const home = "\x1b[H"
const end = "\x1b[F"

type Desk { app: App, session: ui.Session }

// Cash is on the third row, and the last two rows are the unplaced figures 3000 and 3010.
fn Desk.new(size: (Int, Int) = (100, 24)) -> Desk {
  var outline = outline_of("Assets(Cash Stock) Debts(Overdraft)")
  put(edit outline, "1400", "Stock")
  put(edit outline, "1920", "Cash", if_credit: "Overdraft")
  figures = figures_of([
    "1400,Spare parts,2450,100",
    "1920,Bank,5400,-2000",
    "3000,Spot sales,-7000,-6000",
    "3010,Contract sales,-850,0",
  ])
  Desk { app: App.new(outline, figures), session: ui.Session.new(size) }
}

// Types the keys, and returns the screen's lines with single spaces between their words.
fn Desk.press(edit self, keys: Str) -> List<Text> {
  @session.send_keys(keys, uses_alt: false)
  frame = @session.render((edit provider) => with ui.View = edit provider { show(edit @app) })
  squeezed_rows(frame.text())
}

fn screen_after(keys: Str) -> List<Text> {
  var desk = Desk.new()
  desk.press(keys)
}

test "the screen shows both years, stars what gave way, and ends with the unplaced figures" {
  expect screen_after("")[..11] == [
    "Headings in thousands 2026 2025",
    "▾ Income statement 7,850.00 Dr 1,900.00 Cr",
    "▾ Assets 8 0",
    "▸ Cash (1) 5 0",
    "▸ Stock (1) 3 * 0",
    "▾ Debts 0 -2",
    "▸ Overdraft (1) 0 -2",
    "▾ Balance sheet nets to 0 nets to 0",
    "Unplaced figures (2)",
    "3000 Spot sales 7,000.00 Cr 6,000.00 Cr",
    "3010 Contract sales 850.00 Cr 0.00",
  ]
}

test "an open line shows which years of a marked figure it counts" {
  screen = screen_after(down + down + right + down)
  expect screen.has("if debit: 1920 Bank 5,400.00 Dr other side")
  expect screen.has("1920 Bank: Cash if debit, Overdraft if credit.")
}

test "Left goes up to a heading, and then closes it" {
  expect screen_after(down + down + left)
    .has("A subtotal, with debits positive. Exactly 7,850.00 and 100.00.")
  expect screen_after(down + down + left + left)[2..4] == ["▸ Assets 8 0", "▾ Debts 0 -2"]
  expect screen_after(end + left)
    .has("These aren't counted anywhere, and the statement lists them.")
}

test "a screen of any size can be drawn" (columns: u8, rows: u8) {
  var desk = Desk.new((Int(columns), Int(rows)))
  _ = desk.press(down + down + right)
}

// Draws the first page after these keys.
fn page_after(keys: Str) -> Text {
  var desk = Desk.new()
  _ = desk.press(keys)
  drawn(desk.app.statement.outline)
    .trim_prefix("Income statement(")
    .trim_suffix(") Balance sheet()")
}

const unchanged = "Assets(Cash Stock) Debts(Overdraft)"

test "each new heading is selected, so that an outline can be typed in order" {
  expect page_after("sProfit\rnSales\rlSpot\rlquay dues\rlTax\r<")
    == unchanged + " Profit(Sales(Spot quay dues) Tax)"
  expect screen_after(down + "nPlant\r").has("▾ Plant [note 1] 0 0")
}

test "a heading that's added to a closed subtotal is shown" {
  expect screen_after(down + left + "lDams\r").has("▸ Dams (0) 0 0")
}

test "a title can be changed, but not to a blank one" {
  expect page_after(down + "r held\r") == "Assets held(Cash Stock) Debts(Overdraft)"
  expect page_after(down + "r\x15 \r") == unchanged
  expect page_after("lDams" + escape) == unchanged
}

test "the cursor follows a heading that's shifted" {
  expect page_after(down + "]>[") == "Debts(Assets(Cash Stock) Overdraft)"
}

test "a refusal is explained until the next key" {
  expect screen_after(down + "<").has("Everything has to be on a page.")
  expect not screen_after(down + "<" + down).has("Everything has to be on a page.")
  expect screen_after(end + "l").has("Select a heading first.")
}

test "a section's signs are turned, and a subtotal becomes a note" {
  expect screen_after(down.repeat(5) + "-" + left + "t").has("▾ Debts [note 1] 0 2")
}

test "removing a line says what became unplaced" {
  screen = screen_after(down + down + "x")
  expect screen.has("Unplaced figures (3)")
    and screen.has("Removed Cash, so 1 figure became unplaced.")
}

test "changes are undone and redone in order" {
  expect page_after("lA\rlB\ru") == unchanged + " A"
  expect page_after("lA\rlB\ruuuU") == unchanged + " A"
  expect page_after("lA\rulB\rU") == unchanged + " B"
}

test "a line that was undone doesn't pass its id on" {
  var desk = Desk.new()
  _ = desk.press("lA\r")
  first = desk.app.headings()[6].id
  _ = desk.press("ulB\r")
  expect desk.app.headings()[6].title == "B" and desk.app.headings()[6].id != first
}

// The lines that count an account's debits and its credits, after these keys.
fn lines_after(keys: Str, account: Str) -> Text {
  var desk = Desk.new()
  _ = desk.press(keys)
  lines = desk.app.statement.outline.placement(account) else return "unplaced"
  "{desk.app.headings()[lines.debit].title}/{desk.app.headings()[lines.credit].title}"
}

const to_bank_under_cash = down + down + right + down

test "a figure is moved to a line that's found by typing or by the arrows" {
  expect lines_after(end + "mSTO\r", "3010") == "Stock/Stock"
  expect lines_after(end + "m" + down + down + "\r", "3010") == "Overdraft/Overdraft"
  expect lines_after(end + "m" + down + "assets\r", "3010") == "Cash/Cash"
  expect lines_after(end + "mnowhere\r", "3010") == "unplaced"
  expect lines_after(end + "m\ru", "3010") == "unplaced"
}

test "a line with the very title that's typed comes first" {
  expect lines_after("lPetty cash debts\rlDebts\r" + end + "mdebts\r", "3010") == "Debts/Debts"
}

test "after a move, the next figure is selected" {
  expect lines_after(to_bank_under_cash + end + up + "m\rmstock\r", "3010") == "Stock/Stock"
}

test "a placed figure is marked for either side" {
  to_parts = down.repeat(3) + right + down
  expect lines_after(to_parts + "cover\r", "1400") == "Stock/Overdraft"
  expect lines_after(to_parts + "dover\r", "1400") == "Overdraft/Stock"
  expect screen_after(to_parts + "cover\r").has("if debit: 1400 Spare parts 2,450.00 Dr 100.00 Dr")
  expect screen_after(end + "c").has("Move a figure under its usual line before you mark it.")
}

test "moving one side of a marked figure keeps the other" {
  expect lines_after(to_bank_under_cash + "mstock\r", "1920") == "Stock/Overdraft"
}

test "x takes away a mark, or else unplaces the figure" {
  expect lines_after(to_bank_under_cash + "x", "1920") == "Overdraft/Overdraft"
  expect lines_after(down.repeat(5) + right + down + "x", "1920") == "Cash/Cash"
  expect lines_after(down.repeat(3) + right + down + "x", "1400") == "unplaced"
}

test "a heading is moved under one that isn't its own part" {
  expect page_after(down + down + "mdebts\r") == "Assets(Stock) Debts(Overdraft Cash)"
  expect page_after(down + "massets\r") == unchanged
}

test "figures that are picked one by one are moved together" {
  expect lines_after(end + up + "  mstock\r", each("3000", "3010")) == "Stock/Stock"
  expect lines_after(end + up + "   mstock\r", "3010") == "unplaced"
  expect lines_after(end + up + " " + escape + "mstock\r", "3000") == "unplaced"
}

test "figures that are found are picked, shown, and let go after the move" {
  expect lines_after("/sales\rmstock\r", each("3000", "3010")) == "Stock/Stock"
  expect screen_after(down + left + "/spare\r").has("● 1400 Spare parts 2,450.00 Dr 100.00 Dr")
  expect lines_after("/30\rmstock\r/14\rmcash\r", "3000") == "Stock/Stock"
  expect screen_after("/30\r/dam\r").has("No figure matches.")
}

test "a search of several words finds a number in a name" {
  closing = figures_of([
    "1201,Turbine 1,5000,5000",
    "1202,Turbine 2,7000,7000",
    "1221,Turbine 21,3000,3000",
    "2210,Loan for turbine 1,-12000,-12000",
    "2220,2019 bond,-3000,-3000",
  ])
  (query, accounts) = each(
    ("Turbine 2", "1202"),
    ("Turbine 1", "1201 2210"),
    ("Loan for turbine 1", "2210"),
    ("2019 bond", "2220"),
    ("12 turbine", "1201 1202 1221"),
    ("turbine 12", ""),
    ("2", "2210 2220"),
    ("21", ""),
  )
  var desk = Desk { app: App.new(Outline.new(), closing), session: ui.Session.new((80, 24)) }
  _ = desk.press("/{query}\r")
  expect desk.app.picked.map(at => closing.all[at].account).join(" ") == accounts
}

test "picked figures are marked together, but only if they're all placed" {
  expect lines_after("/30\rmstock\r/30\rcover\r", each("3000", "3010")) == "Stock/Overdraft"
  expect screen_after("/a\rc").has("Move a figure under its usual line before you mark it.")
}

test "a move says which marks it took away" {
  expect screen_after("/1\rmstock\r").has("Put 2 figures under Stock. That unmarked 1920 Bank.")
}

test "whatever is pressed, undoing it all brings back the outline" (choices: List<u8>) {
  var desk = Desk.new()
  before = copy desk.app.statement.outline
  keys = [
    up,
    down,
    down,
    down,
    left,
    right,
    end,
    escape,
    "\r",
    "m\r",
    "m" + down + "\r",
    "c\r",
    "d\r",
    " ",
    "/a\r",
    "x",
    "lA\r",
    "sB\r",
    "nC\r",
    "PD\r",
    "rE\r",
    "t",
    "-",
    "=\r",
    "=over\r",
    "!",
    "[",
    "]",
    "<",
    ">",
    "u",
    "U",
    "v",
    "w",
    "W",
    "?",
    "p",
  ]
  for choice in choices.first_items(40) { _ = desk.press(keys[Int(choice) % keys.size]) }

  _ = desk.press(escape + "u".repeat(min(choices.size, 40)))
  after = desk.app.statement.outline
  expect after.headings == before.headings
  for figure in desk.app.statement.figures.all {
    expect after.placement(figure.account) == before.placement(figure.account)
  }
}

test "the statement and the note are previewed, and keys don't edit the outline meanwhile" {
  expect screen_after("v").has("Stock 3 0")
  expect screen_after("v" + right).has("tatement")
  expect screen_after("w").has("This is the first edition, so nothing has been reclassified.")
  expect screen_after("W").has("There is no earlier edition for 2025.")
  expect page_after(down + "vx" + escape + "]") == "Debts(Overdraft) Assets(Cash Stock)"
}

test "the statement and the keys fit an ordinary terminal" {
  var desk = Desk.new((80, 24))
  screen = desk.press(each("", "v", "?", "?" + end))
  expect not screen.any(line => line.contains("…"))
}

test "the keys include the preview of the note since last year" {
  var desk = Desk.new((80, 40))
  expect desk.press("?").has("W Preview the note of what's been reclassified since last year.")
}

test "publishing warns of unplaced figures" {
  expect screen_after("p").any(line => line.contains("It will list 2 figures as unplaced."))
}

test "all that a search finds is scrolled into view" {
  var desk = Desk.new((80, 9))
  _ = desk.press("")
  expect desk.press("/sales\r").count(line => line.starts_with("●")) == 2
}

test "a title has all the room that its numbers leave" {
  var desk = Desk.new((80, 24))
  title = "Guarantees of origin and certificates"
  expect desk.press(down + "l{title}\r").has("▸ {title} (0) 0 0")
}

test "lines with the same title are told apart when a figure is moved or marked" {
  outline = outline_of("Assets(Current(Swaps)) Debts(Current(Swaps))")
  app = App.new(outline, figures_of(["1,Swap,5000,0"]))
  var desk = Desk { app, session: ui.Session.new((100, 24)) }
  screen = desk.press(end + "m")
  expect screen.count(line => line.contains("Swaps Current, in Assets")) == 1
  expect screen.count(line => line.contains("Swaps Current, in Debts")) == 1

  expect desk.press("\r").has("Put 1 Swap under Swaps, in Current, in Assets.")
  expect desk.press("/1\r" + escape).has("1 Swap is under Swaps, in Current, in Assets.")
  expect desk.press("cdebts\r" + escape)
    .has("1 Swap: Swaps, in Current, in Assets if debit, Swaps, in Current, in Debts if credit.")
}

fn Desk.with_open_year(take outline: Outline = carried_outline()) -> Desk {
  figures = figures_of(open_year)
  Desk { app: App.new(outline, figures), session: ui.Session.new((80, 24)) }
}

// These go from the first row.
const to_profit = down + down + down
const to_equity = end + up + up

test "a carried section names its line, and an open line lists what it receives" {
  var desk = Desk.with_open_year()
  expect desk.press(end + right + home + to_profit + right)[1..13] == [
    "▾ Income statement nets to 0 nets to 0",
    "▸ Sales (1) → Profit 901 300",
    "▸ Wages (1) → Profit 400 400",
    "▾ Profit (0) → Result 501 * -100",
    "← Sales 900,700.00 Cr 300,000.00 Cr",
    "← Wages 400,250.00 Dr 400,000.00 Dr",
    "▾ Balance sheet nets to 0 nets to 0",
    "▸ Assets (1) 1,501 900",
    "▾ Equity 1,501 900",
    "▸ Capital (1) 1,000 1,000",
    "▾ Result (0) 501 * -100",
    "← Profit 500,450.00 Cr 100,000.00 Dr",
  ]
  expect desk.press("")
    .has("Carried to Result, with credits positive. Exactly 500,450.00 and -100,000.00.")
  expect desk.press(end).has("Profit is carried to Result.")
}

test "a received section's row leads to its line, and no key edits the section there" {
  var desk = Desk.with_open_year()
  _ = desk.press(end + right + down)
  _ = desk.press(each("x", "m", "c", "r", "t", "-", "[", "<", " "))
  expect not desk.app.notice.is_empty() and desk.app.statement.outline == carried_outline()
  expect desk.press(left + left)[9] == "▸ Result (0) 501 * -100"
  expect desk.press(right + down + "lReserves\r")[11] == "▸ Reserves (0) 0 0"
}

fn Desk.carries(self) -> Text { carries_in(@app.statement.outline) }

test "= carries a section to a line on any page, and ends that, each in one step" {
  var desk = Desk.with_open_year(uncarried_outline())
  _ = desk.press(down + "=profit\r" + down + "=profit\r" + down)
  expect desk.press("=").any(line => line.contains("Carry Profit to"))
  expect desk.press("result\r").has("Carried Profit to Result.")
  expect desk.app.statement.outline == carried_outline()

  expect desk.press("=").has("Profit is no longer carried to Result.")
  expect desk.carries() == "Sales>Profit Wages>Profit"
  _ = desk.press("u")
  expect desk.carries() == profit_carries
  _ = desk.press("uuU")
  expect desk.carries() == "Sales>Profit Wages>Profit"
}

test "the cursor stays on a section that's carried to an open line above it" {
  var desk = Desk.with_open_year(uncarried_outline())
  _ = desk.press(down + right + to_equity + "=sales\r")
  expect desk.press("=").has("Equity is no longer carried to Sales.")
  expect desk.app.selected() == :heading(6)
}

test "a refused carry or move says why, and changes nothing" {
  (keys, refusal) = each<(Text, heading.Refusal)>(
    (end + up + "=", :not_a_section),
    ("=", :not_a_section),
    (down + right + down + "=", :not_a_section),
    (to_profit + right + down + "=", :not_a_section),
    (to_profit + "mequity\r", :carried_inside),
    (to_equity + "=result\r", :carry_loop),
    (to_equity + "=profit\r", :carry_loop),
    (to_equity + "=sales\r", :carry_loop),
  )
  var desk = Desk.with_open_year()
  expect desk.press(keys).has(refusal.message)
  expect desk.app.statement.outline == carried_outline() and desk.app.revision == 0
}

test "a carry goes on down the page, and follows a line that's moved and renamed" {
  var desk = Desk.with_open_year()
  screen = desk.press(to_profit + down + "lTotal\r-" + to_equity + up + "=total\r")
  expect screen.has("▸ Assets (1) 1,501 900") and screen.has("▸ Total (0) 1,501 900")
  expect desk.press(end + each(">", "mequity\r")).has(heading.Refusal.carry_loop.message)
  expect desk.press(up + "[r so far\r").has("▸ Profit (0) → Result so far 501 * -100")
}

test "removing a line or a section says which carries ended, and u brings them back" {
  var desk = Desk.with_open_year()
  screen = desk.press(end + "x")
  expect screen.has("Removed Result. Profit is no longer carried to Result.")
    and screen.has("▾ Equity 1,001 * 1,000")
  _ = desk.press("u")
  expect desk.app.statement.outline == carried_outline()

  _ = desk.press(home + down + "x")
  expect desk.app.notice
    == "Removed Sales, so 1 figure became unplaced. Sales is no longer carried to Profit."
  _ = desk.press(down + "x")
  expect desk.app.notice
    == "Removed Profit. Wages is no longer carried to Profit. Profit is no longer carried to Result."
}

test "the keys include the carry" {
  var desk = Desk.new((80, 40))
  expect desk.press("?").has("= Carry this section to a line on any page, or end its carry.")
}

fn Desk.publish_dialog(edit self) -> Text { @press("p").join("\n") }

test "publishing warns of a page that doesn't net to zero, but goes ahead" {
  var desk = Desk.with_open_year(uncarried_outline())
  dialog = desk.publish_dialog()
  expect dialog.contains("Income statement doesn't net to zero in 2026.")
    and dialog.contains("It nets to 500,450.00 Cr.")
  _ = desk.press("y")
  expect desk.app.take_request() == :publish

  desk = Desk.with_open_year()
  balanced = desk.publish_dialog()
  expect balanced.contains("both notes") and not balanced.contains("net to zero")
}

test "the warning is about the first page that's out, even if that's only last year" {
  var outline = outline_of("a", "b")
  for title in ["a", "b"] { put(edit outline, title, title) }
  (row, warning) = each(
    ("a,,0,-0.01", "Income statement doesn't net to zero in 2025."),
    ("a,,0,0", "Balance sheet doesn't net to zero in 2026."),
  )
  app = App.new(outline, figures_of([row, "b,,5,5"]))
  var desk = Desk { app, session: ui.Session.new((80, 24)) }
  expect desk.publish_dialog().contains(warning)
}

fn Desk.with_example() -> Desk {
  (outline, closing) = example()
  app = App.new(outline, closing)
  Desk { app, session: ui.Session.new((80, 60)) }  // Every row fits, so there's no scroll bar.
}

// Selects a heading, and then types the keys.
fn Desk.press_on(edit self, title: Str, keys: Str) -> List<Text> {
  row = @app.listing.rows.find(:heading(samples.position(@app.statement.outline, title)))
  @press(home + down.repeat(row else panic("it's listed")) + keys)
}

// The rows of the statement that aren't in the example's as it comes.
fn Desk.changed_rows(self) -> List<Text> {
  before = printing.statement_text(Desk.with_example().app.statement.value)
  now = printing.statement_text(@app.statement.value)
  expect now.size == before.size
  now.lines().filter(row => not before.lines().has(row)).map(row => squeezed(row))
}

test "a pinned heading's row says so and loses its star, and the statement has no mark" {
  var desk = Desk.with_example()
  expect desk.press(down)[2] == "▾ Revenue [note 1] → Operating profit 902,232 * 797,355"
  screen = desk.press("!")
  expect screen[2].starts_with("▾ Revenue [note 1] → Operating")
    and screen[2].ends_with(" [pinned] 902,233 797,355")
  expect screen.count(line => line.contains("[pinned]")) == 1
  expect desk.changed_rows() == [
    "Revenue 1 902,233 797,355",
    "Operating costs -300,614 -272,625",
    "Depreciation -71,576 -66,032",
    "Revenue 902,233 797,355",
    "System services and certificates 41,890 29,168",
  ]
}

test "a long title doesn't hide its pin" {
  var desk = Desk.with_example()
  expect desk.press_on("System services and certificates", "!")[4]
    .ends_with("… [pinned] 41,890 29,168")
}

test "pinning the operating profit changes only last year, where it had given way" {
  var desk = Desk.with_example()
  _ = desk.press_on("Operating profit", "!")
  expect desk.changed_rows() == [
    "Revenue 1 902,232 797,354",
    "Operating profit 601,619 524,729",
    "Net finance costs -59,400 -51,420",
    "Interest -62,485 -54,164",
    "Revenue 902,232 797,354",
    "Power sales 858,335 766,228",
  ]
}

test "a pin is one step to undo, and ! takes it away again" {
  var desk = Desk.with_example()
  _ = desk.press_on("Spare parts", "!")
  changed = desk.changed_rows()
  expect changed == ["Spare parts 11,239 10,991", "Cash 190,662 135,236"]

  _ = desk.press("u")
  expect pins_in(desk.app.statement.outline).is_empty() and desk.changed_rows().is_empty()
  _ = desk.press("U")
  expect pins_in(desk.app.statement.outline) == ["Spare parts"] and desk.changed_rows() == changed
  _ = desk.press("!")
  expect pins_in(desk.app.statement.outline).is_empty() and desk.changed_rows().is_empty()
}

test "pinning a number that's at its nearest changes nothing in the statement" {
  var desk = Desk.with_example()
  before = printing.statement_text(desk.app.statement.value)
  _ = desk.press_on("Cash", "!")
  expect pins_in(desk.app.statement.outline) == ["Cash"]
  expect printing.statement_text(desk.app.statement.value) == before
}

test "! is refused on a page, a figure or a received section" {
  var desk = Desk.with_example()
  (title, keys) = each<(Text, Text)>(
    ("Blue Fell Hydro: balance sheet", ""),
    ("Cash", right + down),
    ("Retained earnings", right + down + down),
  )
  expect desk.press_on(title, keys + "!").has(heading.Refusal.no_number.message)
  expect desk.app.revision == 0
  expect (desk.app.selected() is :received(_, _)) == (title == "Retained earnings")
}

test "! is refused among the unplaced figures" {
  expect screen_after(end + each("", left) + "!").has(heading.Refusal.no_number.message)
}

test "the keys include the pin" {
  var desk = Desk.new((80, 40))
  expect desk.press("?").has("! Pin its number to the nearest thousand, or unpin it.")
}

// The lines a, b and c have these amounts for the two years. With a and b pinned, c is selected.
fn Desk.with_two_pins(amounts: Str) -> Desk {
  var outline = outline_of("Total(a b c)")
  for title in ["a", "b", "c"] { put(edit outline, title, title) }
  closing = figures_of(["a,,{amounts}", "b,,{amounts}", "c,,{amounts}", "unplaced,,1,1"])
  var desk = Desk { app: App.new(outline, closing), session: ui.Session.new((80, 24)) }
  _ = desk.press(down + down + "!" + down + "!")
  expect desk.app.notice.is_empty()
  _ = desk.press(down)
  desk
}

test "! says when pins can't all hold, and the one that gives way keeps its star" {
  var desk = Desk.with_two_pins("1000,400")
  screen = desk.press("!")
  expect screen.has("a is pinned, but gives way in 2025 so that the statement adds up.")
  expect screen[2..6]
    == ["▾ Total 3 1", "▸ a (1) [pinned] 1 1 *", "▸ b (1) [pinned] 1 0", "▸ c (1) [pinned] 1 0"]

  _ = desk.press("!")
  expect desk.app.notice.is_empty() and not desk.publish_dialog().contains("is pinned")
}

test "publishing warns of pins that give way, beside its other warnings, but goes ahead" {
  var desk = Desk.with_two_pins("400,400")
  _ = desk.press("!")
  dialog = desk.publish_dialog()
  expect desk.app.warnings()[1]
    == "a is pinned, but gives way in 2026 so that the statement adds up. The same goes for 1 other pinned number."
  expect dialog.contains(
    each("a is pinned, but gives way in 2026", "net to zero", "as unplaced.", "y publish")
  )
  _ = desk.press("y")
  expect desk.app.take_request() == :publish
}
