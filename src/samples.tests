// Helpers that the tests of several modules share.
import io
import random
import extra/tui
import ./figures { Figures }
import ./heading { Kind }
import ./outline { Outline, Placement }

// Each one of these draws the same numbers.
pub data SameDraws { rng: random.Rng = random.new(1) }

pub SameDraws is Random {
  fn below(edit self, n: Int) -> Int { @rng.below(n) }
  fn bytes(edit self, n: Int) -> List<u8> { @rng.bytes(n) }
}

// Fills a new outline's two pages from drawings such as "Subtotal(line #Note(line)) line". The
// headings always get the same series of ids, so two such outlines are like copies of one.
pub fn outline_of(first_page: Str, second_page: Str = "") -> Outline {
  var outline = Outline.new()
  with Random = SameDraws {} {
    fill_page(edit outline, 0, first_page)
    fill_page(edit outline, outline.headings.size - 1, second_page)
  }

  outline
}

fn fill_page(edit outline: Outline, page: Size, drawing: Str) {
  var open: List<Size> = [page]
  for word in drawing.replace("(", "( ").replace(")", " ) ").words() {
    if word == ")" {
      _ = open.pop()
      continue
    }

    at = outline.add(open[open.size - 1], kind_of(word), word.trim_suffix("(").trim_prefix("#"))
    if word.ends_with("(") { open.push(at) }
  }
}

fn kind_of(word: Str) -> Kind {
  if not word.ends_with("(") { :line } else if word.starts_with("#") { :note } else { :subtotal }
}

// Draws an outline as `outline_of` reads one, but without marking the notes.
pub fn drawn(outline: Outline) -> Text {
  var text = "", depth = 0
  for each in outline.headings {
    text.add(")".repeat(depth - each.depth))
    if not text.is_empty() and not text.ends_with("(") { text.add(" ") }
    text.add(if each.kind is :line { each.title } else { "{each.title}(" })
    depth = heading.depth_after(each)
  }

  text + ")".repeat(depth)
}

// Reads rows such as "1920,Bank,10,-3".
pub fn figures_of(rows: [Text], years: Str = "2026,2025") -> Figures {
  figures.parse("account,name,{years}\n" + rows.join("\n")) catch _ { panic("the rows are valid") }
}

pub fn position(outline: Outline, title: Str) -> Size {
  outline.headings.find_where(each => each.title == title) else panic("there's no {title}")
}

// Places an account under a line by its title, and its credits under `if_credit` if that's given.
pub fn put(edit outline: Outline, account: Str, line: Str, if_credit: Str? = none) {
  credit = position(outline, if_credit else line)
  outline.place(account, Placement { debit: position(outline, line), credit })
}

pub fn carry_to(edit outline: Outline, section: Str, line: Str) {
  outline.carry(position(outline, section), position(outline, line))
}

// Lists an outline's carries, as in "Sales>Profit Profit>Result".
pub fn carries_in(outline: Outline) -> Text {
  outline.headings
    .filter_map(section => {
      line = try outline.headings.first_where(each => each.id == section.carried_to)
      "{section.title}>{line.title}"
    })
    .join(" ")
}

// Returns the outline with the headings of these titles pinned.
pub fn with_pins(take outline: Outline, titles: [Str]) -> Outline {
  for title in titles { outline.toggle_pin(position(outline, title)) }
  outline
}

pub fn pins_in(outline: Outline) -> List<Text> {
  outline.headings.filter(each => each.is_pinned).map(each => each.title)
}

// The books of a year that hasn't been closed, so its profit isn't among the equity's figures.
pub const open_year: List<Text> = [
  "1920,Bank,1500800,900000",
  "2000,Share capital,-1000350,-1000000",
  "3000,Power,-900700,-300000",
  "5000,Pay,400250,400000",
]

pub fn uncarried_outline() -> Outline {
  var outline = outline_of("Sales Wages Profit", "Assets Equity(Capital Result)")
  put(edit outline, "1920", "Assets")
  put(edit outline, "2000", "Capital")
  put(edit outline, "3000", "Sales")
  put(edit outline, "5000", "Wages")
  for title in ["Sales", "Profit", "Equity"] { outline.flip_signs(position(outline, title)) }
  outline
}

pub const profit_carries = "Sales>Profit Wages>Profit Profit>Result"

pub fn carried_outline() -> Outline {
  var outline = uncarried_outline()
  carry_to(edit outline, "Sales", "Profit")
  carry_to(edit outline, "Wages", "Profit")
  carry_to(edit outline, "Profit", "Result")
  outline
}

pub const example_outline: [u8] = embed "../example/outline.json"
pub const example_figures: [u8] = embed "../example/figures.csv"

pub fn example() -> (Outline, Figures) {
  (Outline.from_json(example_outline), figures.parse(example_figures.utf8_lossy()))
}

// Editions that older versions of the program published. Never regenerate them. The first version
// saved no printed.json. The other is the example, as the last version without carries had it.
pub type OldEdition = first_version | before_carries

const first_version_files = embed "golden/first-version/"
const before_carries_files = embed "golden/before-carries/"

pub fn OldEdition.save_as_edition_1(self) {
  files = match self {
    :first_version => first_version_files[..]
    :before_carries => before_carries_files[..]
  }

  io.make_folders("work/edition-1")
  for (name, bytes) in files { io.save("work/edition-1/{name}", bytes) }
}

// The name of each thing in a folder, with its contents if it's a file.
pub fn files_in(folder: Path) -> List<(Text, List<u8>?)> {
  io.list(folder).map(entry => {
    (entry.name, if entry.stat.kind is :file { io.read("{folder}/{entry.name}") } else { none })
  })
}

// What a terminal of 80 by 24 shows after this output.
pub fn screen_of(output: [u8]) -> Text {
  var pane = tui.Pane.new(80, 24, 0)
  _ = pane.push(output)
  pane.frame(0).text()
}

// The words of a text, with single spaces between them.
pub fn squeezed(text: Str) -> Text { text.words().list().join(" ") }

pub fn squeezed_rows(text: Str) -> List<Text> { text.lines().map(row => squeezed(row)) }

// Reads the exact amounts in a printed row, such as "1,000.00 Cr" and "0.00", as signed cents.
pub fn exact_cents(row: Str) -> List<Int> {
  words = row.words().list()
  var amounts = List<Int>()
  for at, word in words {
    if not word.has('.') { continue }
    cents = word.replace(",", "").replace(".", "").to_int() else panic("it's an amount")
    amounts.push(if words.get(at + 1) == "Cr" { -cents } else { cents })
  }

  amounts
}
