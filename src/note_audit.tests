// Reads the note back for generated pairs of editions, as an auditor would. What it should say is
// worked out here from a plain record of where each account was put, and from the two statements'
// text.
import ./change_note
import ./edition { Edition }
import ./figures { Year }
import ./heading { Kind }
import ./money { Money }
import ./outline { Outline, Placement, Step }
import ./printing
import ./samples { exact_cents, figures_of, outline_of }
import ./statement { Statement }

const account_count = 6

type Edit =
  | add(near: u8, kind: Kind)
  | rename(at: u8)
  | remove(at: u8)
  | toggle_note(at: u8)
  | toggle_pin(at: u8)
  | flip_signs(at: u8)
  | shift(at: u8, step: Step)
  | move_under(at: u8, parent: u8)
  | place(account: u8, debit: u8, credit: u8?)
  | unplace(account: u8)
  | carry(section: u8, line: u8?)

type Edits = List<Edit> where it.size <= 12

// A heading is known by its key, such as h3. Renaming it adds an apostrophe to its title.
fn key_of(title: Str) -> Text { title.replace("'", "") }

// `lines` has the keys of each placed account's lines, for a debit and for a credit. `carries` has
// the key of each carried section's line.
type Books {
  outline: Outline,
  lines: Map<Text, (Text, Text)> = Map(),
  carries: Map<Text, Text> = Map(),
  next_key: Int = 11,
}

fn Books.new() -> Books {
  var books = Books { outline: outline_of("h1(h2 #h3(h4 h5))", "h7(h8 h9) h10") }
  books.outline.rename(0, "h0")
  books.outline.rename(6, "h6")
  for account in 0..account_count - 1 { books.place(account, account, account * 2) }
  books
}

fn Books.at(self, choice: u8) -> Size { Int(choice) % @outline.headings.size }

fn Books.key(self, at: Size) -> Text { key_of(@outline.headings[at].title) }

fn Books.place(edit self, account: Int, debit: Int, credit: Int) {
  lines = List.filled_by(@outline.headings.size, at => Size(at)).filter(at => @outline.is_line(at))
  if lines.is_empty() { return }

  placement = Placement { debit: lines[debit % lines.size], credit: lines[credit % lines.size] }
  @outline.place("a{account % account_count}", placement)
  @lines["a{account % account_count}"] = (@key(placement.debit), @key(placement.credit))
}

fn Books.carry(edit self, section: u8, line: u8?) {
  all = List.filled_by(@outline.headings.size, at => Size(at))
  sections = all.filter(at => @outline.headings[at].depth == 1)
  lines = all.filter(at => @outline.is_line(at))
  if lines.is_empty() { return }

  from = sections[Int(section) % sections.size]
  to = line.map(choice => lines[Int(choice) % lines.size])
  @outline.carry(from, to)
  if to is some(at) {
    @carries[@key(from)] = @key(at)
  } else {
    _ = @carries.swap_remove(@key(from))
  }
}

fn Books.apply(edit self, change: Edit) {
  match change {
    :add(near, kind) => {
      _ = @outline.add(@at(near), kind, "h{@next_key}")
      @next_key += 1
    }
    :rename(at) => @outline.rename(@at(at), "{@outline.headings[@at(at)].title}'")
    :remove(at) => {
      key = @key(@at(at))
      @outline.remove(@at(at))
      @lines.retain((_, lines) => lines.0 != key and lines.1 != key)
      @carries.retain((section, line) => section != key and line != key)
    }
    :toggle_note(at) => @outline.toggle_note(@at(at))
    :toggle_pin(at) => @outline.toggle_pin(@at(at))
    :flip_signs(at) => @outline.flip_signs(@at(at))
    :shift(at, step) => _ = @outline.shift(@at(at), step)
    :move_under(at, parent) => _ = @outline.move_under(@at(at), @at(parent))
    :place(account, debit, credit) => @place(account, debit, credit else debit)
    :unplace(account) => {
      @outline.unplace("a{account % account_count}")
      _ = @lines.swap_remove("a{account % account_count}")
    }
    :carry(section, line) => @carry(section, line)
  }
}

// An edit that's refused is skipped.
fn Books.edited(take self, edits: [Edit]) -> Books {
  for change in edits {
    @apply(change) catch _ {}
  }

  self
}

fn Books.line_key(self, account: Str, cents: Int) -> Text? {
  lines = try @lines.get(account)
  if cents < 0 { lines.1 } else { lines.0 }
}

data Place { title: Text, path: Text, parent: Text, kind: Kind, is_section: Bool, side: Text }

fn Books.places(self) -> Map<Text, Place> {
  var places = Map<Text, Place>(), open = List<Text>()
  for each in @outline.headings {
    open.truncate(each.depth)
    parent = key_of(open.last() else "")
    open.push(each.title)
    places[key_of(each.title)] = Place {
      title: each.title,
      path: open.reversed().join(", in "),
      parent,
      kind: each.kind,
      is_section: each.depth == 1,
      side: each.positive_side.name,
    }
  }

  places
}

// An account's amounts from 2025 to 2028, and corrections that only the second edition has.
type Account { amounts: [i8; 4], corrections: [i8?; 4], presence: Presence }
type Presence = both | still_both | opened | closed

// How a year's column is headed.
type Wording = plain | fiscal | restated | spaced_out

// One edition's inputs. `cents` is by account and year.
type Draft {
  books: Books,
  years: [Int; 2],
  wordings: [Wording; 2] = [:plain, :plain],
  accounts: List<Text>,
  cents: Map<(Text, Int), Int>,
}

fn Draft.new(take books: Books, years: [Int; 2], ledger: [Account], is_second: Bool) -> Draft {
  var draft = Draft { books, years, accounts: [], cents: Map() }
  for number, account in ledger {
    if account.presence == if is_second { Presence.closed } else { Presence.opened } { continue }
    draft.accounts.push("a{number}")
    for year in years {
      correction = if is_second { account.corrections[year - 2025] } else { none }
      draft.cents[("a{number}", year)] = Int(correction else account.amounts[year - 2025]) * 43_751
    }
  }

  draft
}

fn Draft.amount(self, account: Str, year: Int) -> Int { @cents.get((Text(account), year)) else 0 }

fn Draft.name(self, year: Int) -> Text {
  match @wordings[@years.find(year) else panic("it has that year")] {
    :plain => "{year}"
    :fiscal => "FY{year}"
    :restated => "{year}-restated"
    :spaced_out => "{year / 100}/{year % 100}"
  }
}

fn Draft.statement(self) -> Statement {
  rows = @accounts.map(account => {
    amounts = @years.map(year => Money.units(@amount(account, year)).text())
    "{account},name,{amounts.join(",")}"
  })

  Statement.new(@books.outline, figures_of(rows, @years.map(year => @name(year)).join(",")))
}

fn expected_moves(before: Draft, now: Draft) -> List<Text> {
  (old_places, new_places) = (before.books.places(), now.books.places())
  var moves = List<Text>()
  for (account, year), cents in now.cents {
    was = before.amount(account, year)
    from = before.books.line_key(account, if was == 0 { cents } else { was })
    to = now.books.line_key(account, cents)
    if cents == 0 or from == to { continue }

    nowhere = if before.accounts.has(account) { "(unplaced)" } else { "(new account)" }
    origin = if from is some(key) { old_places[key].path } else { nowhere }
    destination = if to is some(key) { new_places[key].path } else { "(unplaced)" }
    moves.push("{account} {now.name(year)} {cents} From: {origin} To: {destination}")
  }

  moves.sorted()
}

fn expected_headings(before: Draft, now: Draft) -> List<Text> {
  (old_places, new_places) = (before.books.places(), now.books.places())
  var entries = old_places.filter_map((key, was) => {
    if new_places.has(key) { none } else { "Removed: {was.path}" }
  })

  for key, place in new_places {
    was = old_places.get(key) else {
      entries.push("Added: {place.path}")
      continue
    }

    if was.parent != place.parent { entries.push("Moved: {was.path} to: {place.path}") }
    if was.title != place.title { entries.push("Renamed: {was.title} to: {place.path}") }
    if was.kind != place.kind { entries.push("Now a {place.kind}: {place.path}") }
    if was.side != place.side and place.is_section {
      entries.push("Now with {place.side}s positive: {place.path}")
    }
  }

  for key, line in before.books.carries {
    if now.books.carries.get(key) == line { continue }
    entries.push("No longer carried: {old_places[key].path} to: {old_places[line].path}")
  }

  for key, line in now.books.carries {
    if before.books.carries.get(key) == line { continue }
    entries.push("Now carried: {new_places[key].path} to: {new_places[line].path}")
  }

  entries.sorted()
}

fn expected_figures(before: Draft, now: Draft) -> List<Text> {
  var entries = List<Text>()
  for year in now.years.filter(year => before.years.has(year)) {
    for account in Set.of(before.accounts + now.accounts) {
      (was, cents) = (before.amount(account, year), now.amount(account, year))
      if was != cents { entries.push("{account} {now.name(year)} {was} {cents}") }
    }
  }

  entries.sorted()
}

// The numbers in the statement's text, by key and year.
fn Draft.printed(self) -> Map<(Text, Int), Text> {
  var numbers = Map<(Text, Int), Text>()
  for line in printing.statement_text(@statement()).lines() {
    words = line.words().list()
    if words.size < 3 or not words[0].starts_with("h") { continue }
    for column, word in words.last_items(2) { numbers[(key_of(words[0]), @years[column])] = word }
  }

  numbers
}

fn expected_numbers(before: Draft, now: Draft) -> List<Text> {
  (old_numbers, new_numbers) = (before.printed(), now.printed())
  var places = before.books.places()
  for key, place in now.books.places() { places[key] = place }

  var entries = List<Text>()
  for year in now.years.filter(year => before.years.has(year)) {
    for key, place in places {
      was = old_numbers.get((key, year)) else ""
      number = new_numbers.get((key, year)) else ""
      if was != number {
        entries.push("{place.title} {now.name(year)} [{was}] [{number}]")
      }
    }
  }

  entries.sorted()
}

const section_titles: List<Text> = [
  "Figures that moved",
  "Headings that changed",
  "Source figures that changed",
  "Printed numbers that changed",
]

// The lines of a section, without its rules and blanks. An empty one has to say so. It has to end
// by naming the years that it leaves out, and if that's both, it mustn't say that nothing changed.
fn section(note: Str, number: Size, left_out: [Text] = []) -> List<Text> {
  lines = note.lines()
  start = lines.find(section_titles[number]) else panic("the note has every section")
  rest = lines[start + 2..]
  all = rest[..rest.find_where(line => section_titles.has(line)) else rest.size].filter(
    line => not line.is_empty() and not line.starts_with("---")
  )
  warnings = left_out.map(year => "Not compared: {year}, since edition 7 has no year of that name.")
  expect all.last_items(warnings.size).map(line => Text(line)) == warnings

  body = all[..all.size - warnings.size]
  expect body.is_empty() == (left_out.size == 2)
  if body == ["None."] { [] } else { body.map(line => Text(line)) }
}

// Reads a row such as "a1 name  2026  1,000.00 Cr  0.00" as "a1 2026 -100000 0".
fn read_figure(line: Str) -> Text {
  words = line.words().list()
  "{words[0]} {words[2]} {exact_cents(line).map(cents => "{cents}").join(" ")}"
}

fn read_moves(lines: [Text]) -> List<Text> {
  var moves = List<Text>(), route = ""
  for line in lines {
    if line.starts_with("From:") {
      route = line
    } else if line.starts_with("To:") {
      route.add(" To: {line.trim_prefix("To:").trim()}")
    } else if not line.starts_with("Figure") {
      moves.push("{read_figure(line)} {route}")
    }
  }

  moves.sorted()
}

// An indented line goes on from the one above.
fn read_headings(lines: [Text]) -> List<Text> {
  var entries = List<Text>()
  for line in lines {
    if line.starts_with(" ") {
      entries[entries.size - 1].add(" {line.trim()}")
    } else {
      entries.push(line)
    }
  }

  entries.sorted()
}

fn read_figures(lines: [Text]) -> List<Text> {
  lines.filter(line => not line.starts_with("Figure")).map(line => read_figure(line)).sorted()
}

// Either number may be blank, so they're told apart by where the header's "Was" ends.
fn read_numbers(lines: [Text]) -> List<Text> {
  header = lines.first() else return []
  divide = (header.find_bytes("Was") else panic("there's a header")) + 3
  rows = lines[1..].map(line => {
    left = line[..divide].words().list()
    "{left[0]} {left[1]} [{left.get(2) else ""}] [{line[divide..].trim()}]"
  })

  rows.sorted()
}

test "the note lists all that differs between two editions, and nothing else" (
  first_edits: Edits,
  second_edits: Edits,
  ledger: [Account; account_count],
  wordings: [[Wording; 2]; 2],
) {
  // A new draft, the next year, the columns swapped, a year skipped, and other comparatives.
  years = each([2026, 2025], [2027, 2026], [2025, 2026], [2028, 2027], [2026, 2027])
  var before = Draft.new(Books.new().edited(first_edits), [2026, 2025], ledger, false)
  var now = Draft.new(before.books.edited(second_edits), years, ledger, true)
  before.wordings = wordings[0]
  now.wordings = wordings[1]

  note = change_note.since(Frozen.of(Edition.new(7, before.statement())), now.statement())
  matches = years
    .filter(year => before.years.has(year) and before.name(year) != now.name(year))
    .map(year => "{now.name(year)} is compared with edition 7's {before.name(year)}.\n")
  expect note.starts_with("Reclassified since edition 7\n{matches.join("")}\n")
  expect note.count("is compared with") == matches.size
  expect read_moves(section(note, 0)) == expected_moves(before, now)
  expect read_headings(section(note, 1)) == expected_headings(before, now)

  left_out = years.filter(year => not before.years.has(year)).map(year => now.name(year))
  expect read_figures(section(note, 2, left_out)) == expected_figures(before, now)
  expect read_numbers(section(note, 3, left_out)) == expected_numbers(before, now)
}

// Gives the headings just two titles between them.
fn Books.with_shared_titles(take self, choices: [Bool; 8]) -> Books {
  for at, each in copy @outline.headings {
    @outline.rename(at, if choices[Int(each.id) % choices.size] { "Other" } else { "Swaps" })
  }

  self
}

// What a statement prints for the heading that a reader would take this name for. That's the one
// whose path is the name, or else begins with it. Several fit only if their whole paths are the
// same.
fn numbers_named(statement: Statement, name: Str, year: Year) -> List<Text> {
  headings = statement.outline.headings
  paths = List.filled_by(headings.size, at => heading.path_of(headings, at))
  fitting = Set.of(paths.filter(path => if paths.has(name) {
    path == name
  } else {
    path.starts_with("{name}, in ")
  }))

  expect fitting.size == 1

  var numbers = List<Text>()
  for at, path in paths {
    if fitting.has(path) { numbers.push(printing.number_text(statement, at, year)) }
  }

  numbers
}

test "each changed number can be found in the statement, whatever titles the headings share" (
  edits: Edits,
  titles: [Bool; 8],
  ledger: [Account; account_count],
) {
  years = [2026, 2025]
  before = Draft.new(Books.new().with_shared_titles(titles), years, ledger, false).statement()
  now = Draft.new(Books.new().edited(edits).with_shared_titles(titles), years, ledger, true)
    .statement()

  lines = section(change_note.since(Frozen.of(Edition.new(7, before)), now), 3)
  header = lines.first() else return
  for row in lines[1..] {
    cells = row.split_text("  ").map(cell => Text(cell.trim())).filter(cell => not cell.is_empty())
    year = Year.all.first_where(each => now.figures.year_name(each) == cells[1])
      else panic("the second cell is a year")

    // A row that ends early is for a heading that only the last edition has.
    is_removed = row.size < header.size
    expect numbers_named(if is_removed { before } else { now }, cells[0], year)
      .has(cells[cells.size - 1])
  }
}
