// The closing figures of two years, as they're read from the ledger's CSV file.
import csv
import printf
import system
import unicode
import ./money { Money, max_volume }

pub type Year = current | previous

pub data Figure { account: Text, name: Text, current: Money, previous: Money }

pub fn Figure.amount(self, year: Year) -> Money {
  match year {
    :current => @current
    :previous => @previous
  }
}

pub fn Figure.label(self) -> Text { "{@account} {@name}" }

pub type Figures {
  pub readonly current_year: Text,
  pub readonly previous_year: Text,
  pub readonly all: List<Figure>,
}
  claim @current_year != @previous_year
  claim @all.all_distinct(figure => figure.account)
  claim volume(@all, :current) <= max_volume.units and volume(@all, :previous) <= max_volume.units

// A year's cents, ignoring their signs.
pub spec fn volume(figures: [Figure], year: Year) -> Int {
  figures.sum(figure => figure.amount(year).units.abs())
}

pub fn Figures.year_name(self, year: Year) -> Str {
  match year {
    :current => @current_year
    :previous => @previous_year
  }
}

// Which of this file's years is the same as `year` of the other.
pub fn Figures.same_year(self, other: Figures, year: Year) -> Year? {
  claim every mine: Year { (result == mine) == is_same_year(self, mine, other, year) }

  name = other.year_name(year)
  if name == @current_year { return :current }
  if name == @previous_year { return :previous }
  if @has_alike_years() or other.has_alike_years() { return none }
  if have_same_digits(name, @current_year) { return :current }
  if have_same_digits(name, @previous_year) { :previous } else { none }
}

fn Figures.has_alike_years(self) -> Bool { have_same_digits(@current_year, @previous_year) }

fn have_same_digits(a: Str, b: Str) -> Bool {
  a.bytes.filter(byte => byte.is_digit()) == b.bytes.filter(byte => byte.is_digit())
}

// Two files' years are the same if their names are. Failing that, they're the same if their names
// have the same digits in the same order, unless either file has those in both of its columns.
pub spec fn is_same_year(a: Figures, a_year: Year, b: Figures, b_year: Year) -> Bool {
  digits = digits_in(a.year_name(a_year))
  a.year_name(a_year) == b.year_name(b_year)
    or (digits == digits_in(b.year_name(b_year))
      and not has_twice(a, digits)
      and not has_twice(b, digits))
}

spec fn digits_in(name: Str) -> [u8] { name.bytes.filter(byte => '0' <= byte <= '9') }

spec fn has_twice(file: Figures, digits: [u8]) -> Bool {
  digits_in(file.current_year) == digits and digits_in(file.previous_year) == digits
}

pub table Problem  | message: Str {
  bad_header       | "the first row should be like account,name,2026,2025"
  wrong_cell_count | "a row needs four cells: account, name, this year and last year"
  no_account       | "the account is blank"
  repeated_account | "this account is on an earlier row too"
  bad_amount       | "write an amount like -1234.56, with no thousands separator"
  too_large        | "a year's amounts come to more than 10,000,000,000,000,000"
}

pub data BadRow { line: Size, problem: Problem }

BadRow is Shown {
  fn text(self) -> LogLine { "line {@line}: {system.unquoted_line(@problem.message)}" }
}

// One bad row refuses the whole file, since skipping it would leave a figure uncounted.
pub fn parse(text: Str) -> Figures {
  claim if succeeds { rows_of(text) returns rows and is_read_from(result, rows) }

  from_rows(rows_of(text)) catch Refused { row, problem } {
    fail BadRow { line: line_of_row(text, row), problem }
  }
}

// The first row names the years, and each other row that isn't blank is one figure, in order.
pub spec fn is_read_from(figures: Figures, rows: [List<Text>]) -> Bool {
  rows.size > 0
    and rows[0].size == 4
    and figures.current_year == rows[0][2]
    and figures.previous_year == rows[0][3]
    and are_rows(figures.all, rows[1..].filter(cells => has_content(cells)))
}

spec fn has_content(cells: [Text]) -> Bool {
  any cell in cells { cell.size > 0 }
}

spec fn are_rows(figures: [Figure], rows: [List<Text>]) -> Bool {
  figures.size == rows.size and every at, figure in figures { is_row(figure, rows[at]) }
}

spec fn is_row(figure: Figure, cells: [Text]) -> Bool {
  cells.size == 4
    and figure.account == cells[0]
    and figure.name == cells[1]
    and is_amount(figure.current, cells[2])
    and is_amount(figure.previous, cells[3])
}

spec fn is_amount(amount: Money, cell: Str) -> Bool {
  if cell.is_empty() { amount == 0 } else { money.parse(cell) == amount }
}

fn is_blank(cells: [Text]) -> Bool { cells.all(cell => cell.is_empty()) }

fn rows_of(text: Str) -> List<List<Text>> {
  claim if succeeds {
    csv.rows(text, separator_of(text)) returns raw
      and result.size == raw.size
      and every at, cells in result { cells == raw[at].map(clean) }
  }

  var rows = csv.rows(text, separator_of(text))
  for edit cells in rows { cells = cells.map(clean) }
  rows
}

const separators: List<csv.Separator> = [',', ';', '\t', '|']

// The first row decides, since names can have any punctuation. If it's no header, the file will be
// refused, and the guess only serves to say why.
fn separator_of(text: Str) -> csv.Separator {
  for separator in separators {
    var reader = csv.reader(text, separator)
    has_row = reader.next() catch _ { continue }
    if has_row and is_header(reader.row.map(clean)) { return separator }
  }

  csv.guess_separator(text)
}

// A row's line isn't its position, since blank lines are skipped and a cell may have several.
fn line_of_row(text: Str, row: Size) -> Size {
  var reader = csv.reader(text, separator_of(text))
  for _ in 0..=row { _ = reader.next() }
  reader.line
}

type Refused { row: Size, problem: Problem }

fn from_rows(rows: [List<Text>]) -> Figures {
  claim if succeeds { is_read_from(result, rows) }

  header = rows.first() else fail Refused { row: 0, problem: :bad_header }
  if not is_header(header) { fail Refused { row: 0, problem: :bad_header } }

  var all = List<Figure>(), seen = Seen {}
  for row in 1..rows.size {
    invariant are_rows(all, rows[1..row].filter(cells => has_content(cells)))
    invariant every figure in all { seen.accounts.has(figure.account) }
    invariant seen.current_volume.units == volume(all, :current)
      and seen.current_volume <= max_volume
    invariant seen.previous_volume.units == volume(all, :previous)
      and seen.previous_volume <= max_volume

    if is_blank(rows[row]) { continue }
    all.push(seen.admit(rows[row]) catch problem { fail Refused { row, problem } })
  }

  Figures { current_year: header[2], previous_year: header[3], all }
}

// Makes text safe to print on one line.
pub fn clean(text: Str) -> Text { printf.replace_control_chars(unicode.words(text).join(" ")) }

// Editions are compared by the names of their years, so "This year" won't do as one.
fn is_header(cells: [Text]) -> Bool {
  [account, name, current_year, previous_year] = cells else return false
  if account.lower_ascii() != "account" or name.lower_ascii() != "name" { return false }
  has_digit(current_year) and has_digit(previous_year) and current_year != previous_year
}

fn has_digit(text: Str) -> Bool { text.bytes.any(byte => byte.is_digit()) }

// What the earlier rows have used up.
type Seen { accounts: Set<Text> = Set(), current_volume: Money = 0, previous_volume: Money = 0 }

fn Seen.admit(edit self, cells: [Text]) -> Figure {
  [account, name, current, previous] = cells else fail Problem.wrong_cell_count
  if account.is_empty() { fail Problem.no_account }
  if @accounts.has(account) { fail Problem.repeated_account }
  @accounts.add(account)
  Figure {
    account,
    name,
    current: read_amount(current, edit @current_volume),
    previous: read_amount(previous, edit @previous_volume),
  }
}

// A blank cell is zero, as for an account that only one of the years has.
fn read_amount(cell: Str, edit used: Money) -> Money {
  if cell.is_empty() { return 0 }
  amount = money.parse(cell) else fail Problem.bad_amount
  room = max_volume - used
  if amount > room or amount < -room { fail Problem.too_large }
  used += amount.abs()
  amount
}
