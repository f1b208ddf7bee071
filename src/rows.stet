// The rows of the list on the screen: the headings, each line's figures and the sections that it
// receives, and then the unplaced figures.
import ./carry
import ./heading { Heading, Id }
import ./money { Side }
import ./statement { Statement }

// Headings and figures are given by their positions.
pub type Row =
  | heading(Size)
  | figure(FigureRow)
  | received(section: Size, line: Size)
  | unplaced_title

// A marked figure has a row under each of its two lines, and `only_if` says which this is.
pub data FigureRow { figure: Size, line: Size?, only_if: Side? = none }

// Lines start closed, and other headings start open. This holds those that the user has changed.
pub type Folds { toggled: Set<Id> = Set() }

pub fn Folds.new() -> Folds { Folds {} }

pub fn Folds.is_open(self, each: Heading) -> Bool { (each.kind is :line) == @toggled.has(each.id) }

pub fn Folds.set_open(edit self, each: Heading, is_open: Bool) {
  if (each.kind is :line) == is_open {
    @toggled.add(each.id)
  } else {
    _ = @toggled.swap_remove(each.id)
  }
}

// Opens all that's above a heading, so that it has a row.
pub fn Folds.uncover(edit self, headings: [Heading], at: Size) {
  var inner = at
  while heading.parent_of(headings, inner) is some(parent) {
    @set_open(headings[parent], true)
    inner = parent
  }
}

pub data Listing {
  rows: List<Row>,
  figure_counts: List<Size>,  // for each heading, how many figures are directly under it
  unplaced_count: Size,
}

pub fn list(statement: Statement, folds: Folds) -> Listing {
  headings = statement.outline.headings
  (by_line, unplaced) = group_figures(statement)
  received = group_carries(headings)
  var rows = List<Row>(), at = 0
  while at < headings.size {
    rows.push(:heading(at))
    if folds.is_open(headings[at]) {
      rows.extend(by_line[at])
      rows.extend(received[at])
      at += 1
    } else {
      at = heading.end_of(headings, at)
    }
  }

  if not unplaced.is_empty() { rows.push(:unplaced_title) }
  rows.extend(unplaced)
  Listing { rows, figure_counts: by_line.map(group => group.size), unplaced_count: unplaced.size }
}

fn group_figures(statement: Statement) -> (List<List<Row>>, List<Row>) {
  var by_line = List.filled(statement.outline.headings.size, List<Row>()), unplaced = List<Row>()
  for figure, each in statement.figures.all {
    lines = statement.outline.placement(each.account) else {
      unplaced.push(:figure(FigureRow { figure, line: none }))
      continue
    }

    if lines.is_marked() {
      for side in Side.all {
        line = lines.line(side)
        by_line[line].push(:figure(FigureRow { figure, line, only_if: side }))
      }
    } else {
      by_line[lines.debit].push(:figure(FigureRow { figure, line: lines.debit }))
    }
  }

  (by_line, unplaced)
}

fn group_carries(headings: [Heading]) -> List<List<Row>> {
  var by_line = List.filled(headings.size, List<Row>())
  for section in 0..headings.size {
    if carry.line_of(headings, section) is some(line) {
      by_line[line].push(:received(section, line))
    }
  }

  by_line
}

// What stays the same about a row when its figure is marked or unmarked.
pub fn without_mark(row: Row) -> Row {
  if row is :figure(listed) { :figure(FigureRow { ..listed, only_if: none }) } else { row }
}
