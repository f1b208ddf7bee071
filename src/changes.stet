// Finds what differs between the last edition and the statement as it is now.
//
// Headings are matched by id, figures by account and years by name. So when the year rolls over,
// the last edition's first column is compared with this one's second.
import ./figures { Figure, Figures, Year }
import ./heading { Heading, Id }
import ./money { Money }
import ./outline { Outline }
import ./statement { Statement }

// `from` is a position in the last edition's outline, and `to` in this one. None means unplaced.
pub data Reclassified { figure: Figure, year: Year, from: Size?, to: Size? }

// What a file has for an account in the year of this name, which is zero if it lacks either.
spec fn amount_in(file: Figures, account: Str, year_name: Str) -> Money {
  figure = file.all.first_where(each => each.account == account) else return 0
  if year_name == file.current_year {
    figure.current
  } else if year_name == file.previous_year {
    figure.previous
  } else {
    0
  }
}

// An amount comes from the line where the last edition had it, or else from where that edition's
// rules would have put it. So a balance that changes sides from one year to the next isn't
// reclassified, but one that does so between two editions of the same year is.
spec fn line_before(before: Statement, now: Statement, figure: Figure, year: Year) -> Size? {
  was = amount_in(before.figures, figure.account, now.figures.year_name(year))
  before.outline.line_for(figure.account, if was == 0 { figure.amount(year) } else { was })
}

spec fn is_reclassified(before: Statement, now: Statement, figure: Figure, year: Year) -> Bool {
  figure.amount(year) != 0
    and id_at(before.outline, line_before(before, now, figure, year))
      != id_at(now.outline, now.outline.line_for(figure.account, figure.amount(year)))
}

// The entry is about an amount that was reclassified, and has the right two lines.
spec fn is_true_move(before: Statement, now: Statement, entry: Reclassified) -> Bool {
  now.figures.all.has(entry.figure)
    and is_reclassified(before, now, entry.figure, entry.year)
    and entry.from == line_before(before, now, entry.figure, entry.year)
    and entry.to == now.outline.line_for(entry.figure.account, entry.figure.amount(entry.year))
}

pub fn reclassified(before: Statement, now: Statement) -> List<Reclassified> {
  claim every figure in now.figures.all {
    every year: Year {
      if is_reclassified(before, now, figure, year) {
        any entry in result { entry.figure == figure and entry.year == year }
      }
    }
  }

  claim every entry in result { is_true_move(before, now, entry) }
  claim result.all_distinct(entry => (entry.figure.account, entry.year))

  reclassified_in(before, now, :current) + reclassified_in(before, now, :previous)
}

fn reclassified_in(before: Statement, now: Statement, year: Year) -> List<Reclassified> {
  claim every figure in now.figures.all {
    if is_reclassified(before, now, figure, year) {
      any entry in result { entry.figure == figure }
    }
  }

  claim every entry in result { entry.year == year and is_true_move(before, now, entry) }
  claim result.all_distinct(entry => entry.figure.account)

  published = published_amounts(before.figures, now.figures.year_name(year))
  var entries = List<Reclassified>()
  for done, figure in now.figures.all {
    invariant every each in now.figures.all[..done] {
      if is_reclassified(before, now, each, year) {
        any entry in entries { entry.figure == each }
      }
    }

    invariant entries.all_distinct(entry => entry.figure.account)
    invariant every entry in entries { now.figures.all[..done].has(entry.figure) }

    amount = figure.amount(year)
    from = before.outline.line_for(figure.account, published.get(figure.account) else amount)
    to = now.outline.line_for(figure.account, amount)
    if amount != 0 and id_at(before.outline, from) != id_at(now.outline, to) {
      entries.push(Reclassified { figure, year, from, to })
    }
  }

  entries
}

// The last edition's amounts for the year of this name, by account, leaving out zeros.
fn published_amounts(file: Figures, year_name: Str) -> Map<Text, Money> {
  claim every account: Text {
    was = amount_in(file, account, year_name)
    result.get(account) == if was == 0 { none } else { was }
  }

  var amounts = Map<Text, Money>()
  year = file.year_named(year_name) else return amounts
  for figure in file.all {
    if figure.amount(year) != 0 { amounts[figure.account] = figure.amount(year) }
  }

  amounts
}

fn id_at(outline: Outline, at: Size?) -> Id? { (try outline.headings.get(try at)).id }

// A heading's positions in the last edition and in this one.
pub type Pairing = kept(was: Size, at: Size) | added(at: Size) | removed(was: Size)

pub fn pair_headings(before: [Heading], now: [Heading]) -> List<Pairing> {
  var pairings = List<Pairing>()
  for at, each in now {
    was = before.find_where(other => other.id == each.id)
    pairings.push(if was is some(found) { :kept(found, at) } else { :added(at) })
  }

  for was, each in before {
    if not now.any(other => other.id == each.id) { pairings.push(:removed(was)) }
  }

  pairings
}

// A heading that only went along with its parent, or changed places with a sibling, hasn't moved.
pub fn has_moved(before: Outline, was: Size, now: Outline, at: Size) -> Bool {
  id_at(before, heading.parent_of(before.headings, was))
    != id_at(now, heading.parent_of(now.headings, at))
}

// A source figure that both editions have a column for, and that differs between them.
pub data Restated { label: Text, year: Year, was: Money, now: Money }

pub fn restated(before: Statement, now: Statement) -> List<Restated> {
  var entries = List<Restated>()
  accounts = Set.of(now.figures.all.map(figure => figure.account))
  for year in Year.all {
    earlier = before.figures.year_named(now.figures.year_name(year)) else continue
    published = published_amounts(before.figures, now.figures.year_name(year))
    for figure in now.figures.all {
      was = published.get(figure.account) else 0
      entries.push(Restated { label: figure.label(), year, was, now: figure.amount(year) })
    }

    for figure in before.figures.all {
      if accounts.has(figure.account) { continue }
      entries.push(Restated { label: figure.label(), year, was: figure.amount(earlier), now: 0 })
    }
  }

  entries.filter(entry => entry.was != entry.now)
}
