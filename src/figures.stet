// The closing figures of two years, as they're read from the ledger's CSV file.
import csv
import printf
import system
import unicode
import ./money { Money }

// A year's amounts may come to this much, ignoring their signs, so that no sum can overflow.
const max_volume: Money = 10_000_000_000_000_000

pub type Year = current | previous

pub data Figure { account: Text, name: Text, current: Money, previous: Money }

pub fn Figure.amount(self, year: Year) -> Money {
  match year {
    :current => @current
    :previous => @previous
  }
}

pub fn Figure.label(self) -> Text { "{@account} {@name}" }

pub data Figures { current_year: Text, previous_year: Text, all: List<Figure> }

pub fn Figures.year_name(self, year: Year) -> Str {
  match year {
    :current => @current_year
    :previous => @previous_year
  }
}

pub fn Figures.year_named(self, name: Str) -> Year? {
  if name == @current_year { :current } else if name == @previous_year { :previous } else { none }
}

pub table Problem  | message: Str {
  bad_header       | "the first row should be like account,name,2026,2025"
  wrong_cell_count | "a row needs four cells: account, name, this year and last year"
  no_account       | "the account is blank"
  repeated_account | "this account is on an earlier row too"
  bad_amount       | "write an amount like -1234.56, with no thousands separator"
  too_large        | "a year's amounts come to more than 10,000,000,000,000,000"
}

pub data BadRow { line: Size, problem: Problem }

BadRow is Shown {
  fn text(self) -> LogLine { "line {@line}: {system.unquoted_line(@problem.message)}" }
}

// One bad row refuses the whole file, since skipping it would leave a figure uncounted.
pub fn parse(text: Str) -> Figures {
  var reader = csv.reader(text, csv.guess_separator(text))
  if not reader.next() { fail BadRow { line: 1, problem: :bad_header } }
  var figures = from_header(reader.row.map(clean))
    else fail BadRow { line: reader.line, problem: :bad_header }

  var seen = Seen {}
  while reader.next() {
    cells = reader.row.map(clean)
    if cells.all(cell => cell.is_empty()) { continue }
    figures.all.push(seen.admit(cells) catch problem { fail BadRow { line: reader.line, problem } })
  }

  figures
}

// Makes text safe to print on one line.
pub fn clean(text: Str) -> Text { printf.replace_control_chars(unicode.words(text).join(" ")) }

// Editions are compared by the names of their years, so "This year" won't do as one.
fn from_header(cells: [Text]) -> Figures? {
  [account, name, current_year, previous_year] = cells else return none
  if account.lower_ascii() != "account" or name.lower_ascii() != "name" { return none }
  if not has_digit(current_year) or not has_digit(previous_year) { return none }
  if current_year == previous_year { return none }
  Figures { current_year, previous_year, all: [] }
}

fn has_digit(text: Str) -> Bool { text.bytes.any(byte => byte.is_digit()) }

// What the earlier rows have used up.
type Seen { accounts: Set<Text> = Set(), current_volume: Money = 0, previous_volume: Money = 0 }

fn Seen.admit(edit self, cells: [Text]) -> Figure {
  [account, name, current, previous] = cells else fail Problem.wrong_cell_count
  if account.is_empty() { fail Problem.no_account }
  if @accounts.has(account) { fail Problem.repeated_account }
  @accounts.add(account)
  Figure {
    account,
    name,
    current: read_amount(current, edit @current_volume),
    previous: read_amount(previous, edit @previous_volume),
  }
}

// A blank cell is zero, as for an account that only one of the years has.
fn read_amount(cell: Str, edit volume: Money) -> Money {
  if cell.is_empty() { return 0 }
  amount = money.parse(cell) else fail Problem.bad_amount
  room = max_volume - volume
  if amount > room or amount < -room { fail Problem.too_large }
  volume += amount.abs()
  amount
}
