// Finds what differs between the last edition and the statement as it is now.
//
// Headings are matched by id, figures by account and years by name. So when the year rolls over,
// the last edition's first column is compared with this one's second.
import ./figures { Figure, Year }
import ./heading { Heading, Id }
import ./money { Money }
import ./outline { Outline }
import ./statement { Statement }

// `from` is a position in the last edition's outline, and `to` in this one. None means unplaced.
pub data Reclassified { figure: Figure, year: Year, from: Size?, to: Size? }

pub fn reclassified(before: Statement, now: Statement) -> List<Reclassified> {
  Year.all.flat_map(year => {
    published = published_amounts(before, now.figures.year_name(year))
    reclassified_in(year, now.figures.all, published, before.outline, now.outline)
  })
}

// The last edition's amounts for the year of this name, by account, leaving out zeros.
fn published_amounts(before: Statement, year_name: Str) -> Map<Text, Money> {
  var amounts = Map<Text, Money>()
  year = before.figures.year_named(year_name) else return amounts
  for figure in before.figures.all {
    if figure.amount(year) != 0 { amounts[figure.account] = figure.amount(year) }
  }

  amounts
}

// An amount comes from the line where the last edition had it, or else from where that edition's
// rules would have put it. So a balance that changes sides from one year to the next isn't
// reclassified, but one that does so between two editions of the same year is.
fn reclassified_in(
  year: Year,
  all: [Figure],
  published: Map<Text, Money>,
  before: Outline,
  now: Outline,
) -> List<Reclassified> {
  // No amount leaves the line where it was published without being listed.
  claim every figure in all {
    if figure.amount(year) != 0
        and published.get(figure.account) is some(was)
        and id_at(before, before.line_for(figure.account, was))
          != id_at(now, now.line_for(figure.account, figure.amount(year))) {
      any entry in result { entry.figure == figure and entry.year == year }
    }
  }

  claim every entry in result {
    entry.to == now.line_for(entry.figure.account, entry.figure.amount(year))
      and id_at(before, entry.from) != id_at(now, entry.to)
  }

  var entries = List<Reclassified>()
  for figure in all {
    amount = figure.amount(year)
    from = before.line_for(figure.account, published.get(figure.account) else amount)
    to = now.line_for(figure.account, amount)
    if amount != 0 and id_at(before, from) != id_at(now, to) {
      entries.push(Reclassified { figure, year, from, to })
    }
  }

  entries
}

fn id_at(outline: Outline, at: Size?) -> Id? { (try outline.headings.get(try at)).id }

// A heading's positions in the last edition and in this one.
pub type Pairing = kept(was: Size, at: Size) | added(at: Size) | removed(was: Size)

pub fn pair_headings(before: [Heading], now: [Heading]) -> List<Pairing> {
  var pairings = List<Pairing>()
  for at, each in now {
    was = before.find_where(other => other.id == each.id)
    pairings.push(if was is some(found) { :kept(found, at) } else { :added(at) })
  }

  for was, each in before {
    if not now.any(other => other.id == each.id) { pairings.push(:removed(was)) }
  }

  pairings
}

// A heading that only went along with its parent, or changed places with a sibling, hasn't moved.
pub fn has_moved(before: Outline, was: Size, now: Outline, at: Size) -> Bool {
  id_at(before, heading.parent_of(before.headings, was))
    != id_at(now, heading.parent_of(now.headings, at))
}

// A source figure that both editions have a column for, and that differs between them.
pub data Restated { label: Text, year: Year, was: Money, now: Money }

pub fn restated(before: Statement, now: Statement) -> List<Restated> {
  var entries = List<Restated>()
  accounts = Set.of(now.figures.all.map(figure => figure.account))
  for year in Year.all {
    earlier = before.figures.year_named(now.figures.year_name(year)) else continue
    published = published_amounts(before, now.figures.year_name(year))
    for figure in now.figures.all {
      was = published.get(figure.account) else 0
      entries.push(Restated { label: figure.label(), year, was, now: figure.amount(year) })
    }

    for figure in before.figures.all {
      if accounts.has(figure.account) { continue }
      entries.push(Restated { label: figure.label(), year, was: figure.amount(earlier), now: 0 })
    }
  }

  entries.filter(entry => entry.was != entry.now)
}
