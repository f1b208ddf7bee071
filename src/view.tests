// A Session runs the view with no terminal.
import ./samples { figures_of, outline_of, put }

const down = "\x1b[B"
const right = "\x1b[C"
const left = "\x1b[D"
const end = "\x1b[F"

type Desk { app: App, session: ui.Session }

// Cash is on the third row, and the last two rows are the unplaced figures 3000 and 3010.
fn Desk.new(size: (Int, Int) = (100, 24)) -> Desk {
  var outline = outline_of("Assets(Cash Stock) Debts(Overdraft)")
  put(edit outline, "1400", "Stock")
  put(edit outline, "1920", "Cash", if_credit: "Overdraft")
  figures = figures_of([
    "1400,Spare parts,2450,100",
    "1920,Bank,5400,-2000",
    "3000,Spot sales,-7000,-6000",
    "3010,Contract sales,-850,0",
  ])
  Desk { app: App.new(outline, figures), session: ui.Session.new(size) }
}

// Types the keys, and returns the screen's lines with single spaces between their words.
fn Desk.press(edit self, keys: Str) -> List<Text> {
  @session.send_keys(keys, uses_alt: false)
  frame = @session.render((edit provider) => with ui.View = edit provider { show(edit @app) })
  frame.text().lines().map(line => line.words().list().join(" "))
}

fn screen_after(keys: Str) -> List<Text> {
  var desk = Desk.new()
  desk.press(keys)
}

test "the screen shows both years, stars what gave way, and ends with the unplaced figures" {
  expect screen_after("")[..11] == [
    "Headings in thousands 2026 2025",
    "▾ Income statement 7,850.00 Dr 1,900.00 Cr",
    "▾ Assets 8 0",
    "▸ Cash (1) 5 0",
    "▸ Stock (1) 3 * 0",
    "▾ Debts 0 -2",
    "▸ Overdraft (1) 0 -2",
    "▾ Balance sheet nets to 0 nets to 0",
    "Unplaced figures (2)",
    "3000 Spot sales 7,000.00 Cr 6,000.00 Cr",
    "3010 Contract sales 850.00 Cr 0.00",
  ]
}

test "an open line shows which years of a marked figure it counts" {
  screen = screen_after(down + down + right + down)
  expect screen.has("if debit: 1920 Bank 5,400.00 Dr other side")
  expect screen.has("1920 Bank: Cash if debit, Overdraft if credit.")
}

test "Left goes up to a heading, and then closes it" {
  expect screen_after(down + down + left)
    .has("A subtotal, with debits positive. Exactly 7,850.00 and 100.00.")
  expect screen_after(down + down + left + left)[2..4] == ["▸ Assets 8 0", "▾ Debts 0 -2"]
  expect screen_after(end + left)
    .has("These aren't counted anywhere, and the statement lists them.")
}

test "a screen of any size can be drawn" (columns: u8, rows: u8) {
  var desk = Desk.new((Int(columns), Int(rows)))
  _ = desk.press(down + down + right)
}
