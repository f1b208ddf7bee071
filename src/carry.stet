// Where each heading's amount is counted. A section that's carried to a line counts there, and not
// on its page. So with no loops, the amounts still form a tree for each page.
import ./heading { Heading, Id, parent_of }

part proofs/carry

// Returns the position of the line that this heading is carried to.
pub fn line_of(headings: [Heading], at: Size) -> Size? {
  require at < headings.size
  claim if result is some(line) {
    line < headings.size
      and headings[line].kind is :line
      and headings[line].id == headings[at].carried_to
  } else {
    every each in headings { each.kind is not :line or each.id != headings[at].carried_to }
  }

  id = try headings[at].carried_to
  headings.find_where(each => each.id == id and each.kind is :line)
}

// Returns the position of the heading that this one's amount is added to. A page has none.
pub fn counted_in(headings: [Heading], at: Size) -> Size? {
  require at < headings.size
  claim if headings[at].carried_to is none { result == parent_of(headings, at) }
  claim if headings[at].carried_to is some(id) and only_to_lines(headings) {
    result is some(line) and headings[line].id == id and headings[line].kind is :line
  }

  line_of(headings, at) else parent_of(headings, at)
}

pub fn end_all_to(edit headings: List<Heading>, line: Id) {
  claim headings.size == (old headings).size
  claim every at, was in old headings {
    headings[at] == if was.carried_to == line { Heading { ..was, carried_to: none } } else { was }
  }

  for edit each in headings {
    if each.carried_to == line { each.carried_to = none }
  }
}

pub fn only_from_sections(headings: [Heading]) -> Bool {
  headings.all(each => each.carried_to is none or each.depth == 1)
}

pub fn only_to_lines(headings: [Heading]) -> Bool {
  headings.all(section => {
    section.carried_to is none
      or headings.any(each => each.id == section.carried_to and each.kind is :line)
  })
}

pub fn has_loop(headings: [Heading]) -> Bool {
  // So an outline from before there were carries has none.
  claim if every each in headings { each.carried_to is none } { not result }

  levels(headings) is none
}

// Says how many steps each heading's amount takes to reach a page. That's its depth, unless a carry
// is on the way. Returns none if there's a loop.
pub fn levels(headings: [Heading]) -> List<Size>? {
  claim never panics
  claim terminates
  claim if result is some(found) { are_levels(found, headings) }
  claim if every each in headings { each.carried_to is none } { result is not none }

  above = List.filled_by(headings.size, at => counted_in(headings, at))
  var found = List<Size>()
  for at in 0..headings.size {
    proof steps_fit(above, at, above.size)
    found.push(try level_of(above, at))
  }

  proof steps_are_levels(above, found)
  found
}

// Each step leads to a lower level, so no amount ever comes back to where it was.
pub spec fn are_levels(found: [Size], headings: [Heading]) -> Bool {
  found.size == headings.size and every at, level in found {
    level == if counted_in(headings, at) is some(next) { found[next] + 1 } else { 0 }
  }
}

// Only a loop takes as many steps as there are headings.
fn level_of(above: [Size?], at: Size) -> Size? {
  proved require at < above.size and stays_inside(above)
  claim never panics
  claim result == steps_up(above, at, above.size)

  var reached = at
  for level in 0..above.size {
    invariant steps_up(above, at, above.size)
      == if steps_up(above, reached, above.size - level) is some(rest) {
        level + rest
      } else {
        none
      }

    reached = above[reached] else return level
  }

  none
}
