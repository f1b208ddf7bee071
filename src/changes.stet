// Finds what differs between the last edition and the statement as it is now.
//
// Headings are matched by id, figures by account and years by `same_year`. So when the year rolls
// over, the last edition's first column is compared with this one's second.
import ./figures { Figure, Figures, Year, is_same_year }
import ./heading { Heading, Id }
import ./money { Money }
import ./outline { Outline, has_carry }
import ./statement { Statement }

part proofs/changes

// `from` is a position in the last edition's outline, and `to` in this one. None means unplaced.
pub data Reclassified { figure: Figure, year: Year, from: Size?, to: Size? }

// What a file has for an account, which is zero if it lacks it.
spec fn amount_in(file: Figures, account: Str, year: Year) -> Money {
  figure = file.all.first_where(each => each.account == account) else return 0
  figure.amount(year)
}

// What the last edition had in the same year as this one's `year`, or zero if it has no such year.
spec fn amount_before(before: Figures, now: Figures, account: Str, year: Year) -> Money {
  if is_same_year(before, :current, now, year) {
    amount_in(before, account, :current)
  } else if is_same_year(before, :previous, now, year) {
    amount_in(before, account, :previous)
  } else {
    0
  }
}

// An amount comes from the line where the last edition had it, or else from where that edition's
// rules would have put it. So a balance that changes sides from one year to the next isn't
// reclassified, but one that does so between two editions of the same year is.
spec fn line_before(before: Statement, now: Statement, figure: Figure, year: Year) -> Size? {
  was = amount_before(before.figures, now.figures, figure.account, year)
  before.outline.line_for(figure.account, if was == 0 { figure.amount(year) } else { was })
}

spec fn is_reclassified(before: Statement, now: Statement, figure: Figure, year: Year) -> Bool {
  figure.amount(year) != 0
    and id_at(before.outline, line_before(before, now, figure, year))
      != id_at(now.outline, now.outline.line_for(figure.account, figure.amount(year)))
}

// The entry is about an amount that was reclassified, and has the right two lines.
spec fn is_true_move(before: Statement, now: Statement, entry: Reclassified) -> Bool {
  now.figures.all.has(entry.figure)
    and is_reclassified(before, now, entry.figure, entry.year)
    and entry.from == line_before(before, now, entry.figure, entry.year)
    and entry.to == now.outline.line_for(entry.figure.account, entry.figure.amount(entry.year))
}

pub fn reclassified(before: Statement, now: Statement) -> List<Reclassified> {
  claim every figure in now.figures.all {
    every year: Year {
      if is_reclassified(before, now, figure, year) {
        any entry in result { entry.figure == figure and entry.year == year }
      }
    }
  }

  claim every entry in result { is_true_move(before, now, entry) }
  claim result.all_distinct(entry => (entry.figure.account, entry.year))

  reclassified_in(before, now, :current) + reclassified_in(before, now, :previous)
}

fn reclassified_in(before: Statement, now: Statement, year: Year) -> List<Reclassified> {
  claim every figure in now.figures.all {
    if is_reclassified(before, now, figure, year) {
      any entry in result { entry.figure == figure }
    }
  }

  claim every entry in result { entry.year == year and is_true_move(before, now, entry) }
  claim result.all_distinct(entry => entry.figure.account)

  published = published_amounts(before.figures, now.figures, year)
  var entries = List<Reclassified>()
  for done, figure in now.figures.all {
    invariant every each in now.figures.all[..done] {
      if is_reclassified(before, now, each, year) {
        any entry in entries { entry.figure == each }
      }
    }

    invariant every entry in entries { now.figures.all[..done].has(entry.figure) }

    amount = figure.amount(year)
    from = before.outline.line_for(figure.account, published.get(figure.account) else amount)
    to = now.outline.line_for(figure.account, amount)
    if amount != 0 and id_at(before.outline, from) != id_at(now.outline, to) {
      entries.push(Reclassified { figure, year, from, to })
    }
  }

  entries
}

// The last edition's amounts for this one's `year`, by account, leaving out zeros.
fn published_amounts(before: Figures, now: Figures, year: Year) -> Map<Text, Money> {
  claim every account: Text {
    was = amount_before(before, now, account, year)
    result.get(account) == if was == 0 { none } else { was }
  }

  var amounts = Map<Text, Money>()
  earlier = before.same_year(now, year) else return amounts
  for figure in before.all {
    if figure.amount(earlier) != 0 { amounts[figure.account] = figure.amount(earlier) }
  }

  amounts
}

fn id_at(outline: Outline, at: Size?) -> Id? { (try outline.headings.get(try at)).id }

// A heading's positions in the last edition and in this one.
pub type Pairing = kept(was: Size, at: Size) | added(at: Size) | removed(was: Size)

pub fn pair_headings(before: [Heading], now: [Heading]) -> List<Pairing> {
  // No heading of either edition is left out.
  claim every at, each in now {
    if before.find_where(other => other.id == each.id) is some(was) {
      result.has(:kept(was, at))
    } else {
      result.has(:added(at))
    }
  }

  claim every was, each in before {
    result.has(:removed(was)) == every other in now { other.id != each.id }
  }

  var pairings = List<Pairing>()
  for at, each in now {
    was = before.find_where(other => other.id == each.id)
    pairings.push(if was is some(found) { :kept(found, at) } else { :added(at) })
  }

  for was, each in before {
    if not now.any(other => other.id == each.id) { pairings.push(:removed(was)) }
  }

  pairings
}

// A heading that only went along with its parent, or changed places with a sibling, hasn't moved.
pub fn has_moved(before: Outline, was: Size, now: Outline, at: Size) -> Bool {
  id_at(before, heading.parent_of(before.headings, was))
    != id_at(now, heading.parent_of(now.headings, at))
}

// The positions of the sections whose carries the other edition doesn't have. So this finds the
// carries that began, or with the editions the other way around, those that ended.
pub fn carries_only_in(headings: [Heading], other: [Heading]) -> List<Size> {
  claim every at: Size {
    result.has(at)
      == (headings.get(at) is some(section)
        and section.carried_to is some(line)
        and not has_carry(other, section.id, line))
  }

  var sections = List<Size>()
  for at, section in headings {
    line = section.carried_to else continue
    if not other.any(each => each.id == section.id and each.carried_to == line) {
      sections.push(at)
    }
  }

  sections
}

// A source figure that both editions have a column for, and that differs between them. `figure` is
// the last edition's if the account has gone.
pub data Restated { figure: Figure, year: Year, was: Money, now: Money }

spec fn is_restated(before: Figures, now: Figures, account: Str, year: Year) -> Bool {
  (is_same_year(before, :current, now, year) or is_same_year(before, :previous, now, year))
    and amount_before(before, now, account, year) != amount_in(now, account, year)
}

// The entry is about an amount that was restated, and has the right two amounts.
spec fn is_true_change(before: Figures, now: Figures, entry: Restated) -> Bool {
  is_restated(before, now, entry.figure.account, entry.year)
    and entry.was == amount_before(before, now, entry.figure.account, entry.year)
    and entry.now == amount_in(now, entry.figure.account, entry.year)
}

pub fn restated(before: Statement, now: Statement) -> List<Restated> {
  claim every account: Text, year: Year {
    if is_restated(before.figures, now.figures, account, year) {
      any entry in result { entry.figure.account == account and entry.year == year }
    }
  }

  claim every entry in result { is_true_change(before.figures, now.figures, entry) }

  restated_in(before.figures, now.figures, :current)
    + restated_in(before.figures, now.figures, :previous)
}

fn restated_in(before: Figures, now: Figures, year: Year) -> List<Restated> {
  claim every account: Text {
    if is_restated(before, now, account, year) {
      any entry in result { entry.figure.account == account }
    }
  }

  claim every entry in result { entry.year == year and is_true_change(before, now, entry) }

  var entries = List<Restated>()
  earlier = before.same_year(now, year) else return entries
  published = published_amounts(before, now, year)
  proof amounts_are_found(before, earlier)
  for done, figure in now.all {
    invariant lists_restated(entries, now.all[..done], before, now, year)

    was = published.get(figure.account) else 0
    if was != figure.amount(year) {
      entries.push(Restated { figure, year, was, now: figure.amount(year) })
    }
  }

  accounts = Set.of(now.all.map(figure => figure.account))
  for done, figure in before.all {
    invariant lists_restated(entries, now.all, before, now, year)
    invariant lists_restated(entries, before.all[..done], before, now, year)

    was = figure.amount(earlier)
    if was != 0 and not accounts.has(figure.account) {
      entries.push(Restated { figure, year, was, now: 0 })
    }
  }

  entries
}

// This must never happen: a published amount changes, goes or moves, and nothing says so.
pub proof fn nothing_changes_unnoted(
  before: Statement,
  earlier: Year,
  now: Statement,
  year: Year,
  figure: Figure,
) {
  require before.figures.all.has(figure) and figure.amount(earlier) != 0
  require is_same_year(before.figures, earlier, now.figures, year)

  spec amount = figure.amount(earlier)
  spec is_unchanged = (any each in now.figures.all {
    each.account == figure.account and each.amount(year) == amount
  })
    and before.outline.line_id(figure.account, money.side_of(amount))
      == now.outline.line_id(figure.account, money.side_of(amount))
  claim if reclassified(before, now) returns moves and restated(before, now) returns corrections {
    is_unchanged
      or (any entry in moves {
        entry.figure.account == figure.account and entry.year == year
      })
      or (any entry in corrections {
        entry.figure.account == figure.account and entry.year == year
      })
  }

  amounts_are_found(now.figures, year)
  prove is_restated(before.figures, now.figures, figure.account, year)
    or any each in now.figures.all {
      each.account == figure.account and each.amount(year) == amount
    }
}
