// A statement that has been published. Editions are numbered from 1.
import json { Json }
import ./figures { Year }
import ./heading { Heading, Id }
import ./rounding { Cell }
import ./statement { Statement }

data Numbers { current: Int, previous: Int }

// The thousands that were printed beside each heading. They're saved with an edition, since a later
// version of this program may round differently.
pub type Printed {
  by_heading: Map<Id, Numbers>,
  pub readonly has_checksums: Bool = false,  // the edition is saved with them, as all new ones are
}

pub Printed is Json { is_saved = true }

pub fn Printed.of(statement: Statement) -> Printed {
  claim every at, each in statement.outline.headings {
    every year: Year {
      result.number(each.id, year)
        == if each.kind is :page { none } else { statement.column(year)[at].rounded }
    }
  }

  printed = Printed.of_columns(
    statement.outline.headings,
    statement.column(:current),
    statement.column(:previous),
  )
  Printed { ..printed, has_checksums: true }
}

pub fn Printed.of_columns(headings: [Heading], current: [Cell], previous: [Cell]) -> Printed {
  proved require current.size == headings.size and previous.size == headings.size
  proved require headings.all_distinct(each => each.id)
  claim every at, each in headings {
    if each.kind is :page {
      not result.by_heading.has(each.id)
    } else {
      result.by_heading.get(each.id) is some(numbers)
        and numbers.current == current[at].rounded
        and numbers.previous == previous[at].rounded
    }
  }

  var by_heading = Map<Id, Numbers>()
  for at, each in headings {
    invariant every id, _ in by_heading {
      any done in headings[..at] { done.id == id and done.kind is not :page }
    }

    invariant every done in 0..at {
      if headings[done].kind is not :page {
        by_heading.get(headings[done].id) is some(numbers)
          and numbers.current == current[done].rounded
          and numbers.previous == previous[done].rounded
      }
    }

    if each.kind is :page { continue }
    by_heading[each.id] = Numbers { current: current[at].rounded, previous: previous[at].rounded }
  }

  Printed { by_heading }
}

// A page has no number.
pub fn Printed.number(self, id: Id, year: Year) -> Int? {
  numbers = try @by_heading.get(id)
  match year {
    :current => numbers.current
    :previous => numbers.previous
  }
}

pub fn Printed.covers(self, statement: Statement) -> Bool {
  statement.outline.headings.all(each => @by_heading.has(each.id) == (each.kind is not :page))
}

pub fn Printed.to_json(self) -> Text { json.pretty(json.encode(self)) + "\n" }

// `statement` is worked out again when an edition is loaded, so its rounded numbers may not be the
// ones in `printed`.
pub data Edition { number: Int, statement: Statement, printed: Printed }

pub fn Edition.new(number: Int, take statement: Statement) -> Edition {
  printed = Printed.of(statement)
  Edition { number, statement, printed }
}

// The editions that the two notes compare with.
pub data Editions { last: Frozen<Edition>? = none, last_year: Frozen<Edition>? = none }

// Returns 0 if there's no edition yet.
pub fn Editions.last_number(self) -> Int { @last?.number else 0 }

pub fn Editions.next_number(self) -> Int { @last_number() + 1 }
