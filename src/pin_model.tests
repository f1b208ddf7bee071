// Compares pinned statements with a slow model, which tries every way to round a small year.
import random
import ./carry
import ./outline { Outline }
import ./samples { figures_of, outline_of, put }
import ./statement { Statement }

const drawings = [
  ["A(a B(b c)) d", "#C(e f) g"],
  ["a b c d", "e f g"],
  ["a b c d e f", "g"],
  ["A(a b) B(c d) e", "C(D(f) g)"],
  ["A(B(a b) C(c d) e f)", "g"],
]

const line_count = 7

// The amounts are few, so that there are many ties and runs that balance.
const amounts = [0, 250, 400, 450, 500, 600, 800, 1000, 1200]

type Books {
  outline: Outline,
  own: List<Int>,  // each heading's own figures
}

// Every amount has debits positive.
fn Books.drawn(edit rng: random.Rng) -> Books {
  [first_page, second_page] = drawings[rng.below(drawings.size)]
  var outline = outline_of(first_page, second_page)
  lines = positions(outline).filter(at => outline.is_line(at))
  var own = List.filled(outline.headings.size, 0)
  for at in lines {
    put(edit outline, "{at}", outline.headings[at].title)
    own[at] = amounts[rng.below(amounts.size)] * (rng.below(2) * 2 - 1)
  }

  if rng.below(2) == 0 { own[lines[rng.below(line_count)]] -= own.sum() }
  favorite = lines[rng.below(line_count)]
  for at in positions(outline) {
    line = if rng.below(2) == 0 { favorite } else { lines[rng.below(line_count)] }
    if rng.below(2) == 0 {
      outline.carry(at, line) catch _ {}
    }
  }

  Books { outline, own }
}

fn positions(outline: Outline) -> List<Size> {
  List.filled_by(outline.headings.size, at => Size(at))
}

fn Books.printed(self, pins: [Size]) -> List<Int> {
  var outline = copy @outline
  for at in pins { outline.toggle_pin(at) }
  rows = positions(outline).map(at => "{at},,{@own[at]},")
  Statement.new(outline, figures_of(rows)).column(:current).map(cell => cell.rounded)
}

// A heading, and then each that counts it, up to its page.
fn Books.way_up(self, at: Size) -> List<Size> {
  [at] + if carry.counted_in(@outline.headings, at) is some(next) { @way_up(next) } else { [] }
}

// Each heading's total, then each one's own figures, and last the grand total.
fn Books.totals(self, own: [Int]) -> List<Int> {
  var totals = List.filled(own.size, 0)
  for line, amount in own {
    if amount == 0 { continue }
    for at in @way_up(line) { totals[at] += amount }
  }

  totals + own + [own.sum()]
}

fn Books.is_page(self, at: Size) -> Bool { @outline.headings[at].kind is :page }

fn is_close(thousands: Int, exact: Int) -> Bool { (thousands * 1000 - exact).abs() < 1000 }

fn nearest(exact: Int) -> Int { exact.sign() * ((exact.abs() + 500) / 1000) }

// Every rounding that keeps the rules which must always hold, in the form that `totals` has.
fn Books.roundings(self) -> List<List<Int>> {
  var owns: List<List<Int>> = [[]]
  for amount in @own {
    ways = Set.of([amount.floor_div(1000), amount.ceil_div(1000)]).keys()
    owns = owns.flat_map(start => ways.map(way => start + [way]))
  }

  exact = @totals(@own)
  all = positions(@outline)
  groups = all
    .filter(at => @outline.headings[at].depth == 1)
    .group_by(at => @outline.headings[at].carried_to)
    .values()
  owns.map(own => @totals(own)).filter(numbers => {
    all.all(at => @is_page(at) or is_close(numbers[at], exact[at]))
      and groups.all(group => runs_balance(group, exact, numbers))
  })
}

fn runs_balance(sections: [Size], exact: [Int], numbers: [Int]) -> Bool {
  for end in 0..=sections.size {
    for start in 0..end {
      run = sections[start..end]
      if run.sum(at => exact[at]) == 0 and run.sum(at => numbers[at]) != 0 { return false }
    }
  }

  true
}

fn keep_best(edit roundings: List<List<Int>>, distance: fn([Int]) -> Int) {
  least = roundings.map(each => distance(each)).min()
  roundings.retain(each => distance(each) == least)
}

// The last of these is the first to change.
fn steadiest_first(items: [Size], numbers: [Int], exact: [Int]) -> List<Size> {
  error = List.filled_by(exact.size, at => (numbers[at] * 1000 - exact[at]).abs())
  at_nearest = items.filter(at => numbers[at] == nearest(exact[at])).reversed()
  gave_way = items.filter(at => numbers[at] != nearest(exact[at]))
  at_nearest.sorted_by(at => error[at]) + gave_way.sorted_by(at => error[at])
}

// Follows the steps that NOTES.md lists.
fn Books.modeled(self, pins: [Size]) -> List<Int> {
  count = @own.size
  exact = @totals(@own)
  var left = @roundings()
  unpinned = @printed([])
  plain = left.first_where(each => each[..count] == unpinned) else panic("it keeps the rules")
  before = copy plain
  if pins.all(at => before[at] == nearest(exact[at])) { return unpinned }

  top_down = steadiest_first(List.filled_by(2 * count, at => Size(at)), before, exact)
    .sorted_by(at => @way_up(at % count).size + at / count)
  totals = pins.flat_map(pin => @way_up(pin)).filter(at => not @is_page(at))
  grand_total: Size = 2 * count

  for at in steadiest_first(pins, exact.map(nearest), exact) {
    keep_best(edit left, each => (each[at] - nearest(exact[at])).abs())
  }

  for at in top_down.filter(at => totals.has(at)) {
    keep_best(edit left, each => (each[at] - before[at]).abs())
  }

  for at in positions(@outline).filter(at => @is_page(at)) + [grand_total] {
    keep_best(edit left, each => (each[at] * 1000 - exact[at]).abs() / 1000)
  }

  for at in [grand_total] + top_down { keep_best(edit left, each => (each[at] - before[at]).abs()) }

  copy left[0][..count]
}

fn Books.some_pins(self, edit rng: random.Rng) -> List<Size> {
  eighths = 1 + rng.below(8)
  var pins = List<Size>()
  for at in positions(@outline) {
    if not @is_page(at) and rng.below(8) < eighths { pins.push(at) }
  }

  pins
}

test "pinned numbers are those that the model chooses" (seed: u64) {
  var rng = random.new(seed)

  // A tie that has to go back to its nearest is rare, so this tries many years.
  for _ in 0..40 {
    books = Books.drawn(edit rng)
    pins = books.some_pins(edit rng)
    expect books.printed(pins) == books.modeled(pins)
  }
}

// This would be the harm: she quotes a number that the statement could have agreed with, and
// doesn't.
test "a pin gives way only if holding it would break a rule or another pin" (seed: u64) {
  var rng = random.new(seed)
  books = Books.drawn(edit rng)
  pins = books.some_pins(edit rng)
  printed = books.printed(pins)
  wanted = books.totals(books.own).map(nearest)
  roundings = books.roundings()
  expect roundings.any(each => each[..printed.size] == printed)

  held = pins.filter(at => printed[at] == wanted[at])
  for each in roundings {
    if held.all(at => each[at] == wanted[at]) {
      expect pins.filter(at => each[at] == wanted[at]) == held
    }
  }
}

test "a pin by itself always holds, and its totals change only if they have to" (seed: u64) {
  var rng = random.new(seed)
  books = Books.drawn(edit rng)
  before = books.printed([])
  wanted = books.totals(books.own).map(nearest)
  roundings = books.roundings()
  for pin in positions(books.outline).filter(at => not books.is_page(at)) {
    printed = books.printed([pin])
    expect printed[pin] == wanted[pin]
    for total in books.way_up(pin)
        .filter(at => not books.is_page(at) and printed[at] != before[at]) {
      expect not roundings.any(each => each[pin] == wanted[pin] and each[total] == before[total])
    }
  }
}
