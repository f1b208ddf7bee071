// The headings of an outline. They're kept as a list in reading order, each with its depth.
import ./money { Side }

// A heading keeps its id when it's moved or renamed. No other heading is given it, in any copy of
// the outline, so the notes match headings by it.
pub type Id = distinct Int

// A line holds figures, and the other kinds hold headings. A note is a subtotal whose parts are
// printed after the pages.
pub type Kind = page | subtotal | note | line

pub data Heading {
  id: Id,
  kind: Kind,
  title: Text,
  depth: Size,
  positive_side: Side = :debit,  // the side that's printed without a minus sign
  carried_to: Id? = none,        // the line that counts this section, in place of its page
  is_pinned: Bool = false,       // it prints its nearest thousand, and others give way instead
}

// Says whether its numbers are shown with credits positive. A page's net never is.
pub fn Heading.has_turned_signs(self) -> Bool { @positive_side is :credit and @kind is not :page }

pub table Refusal | message: Str {
  outside_page    | "Everything has to be on a page."
  page_inside     | "A page can't go under anything."
  under_line      | "Only figures can go under a line."
  under_itself    | "A heading can't go under itself."
  last_page       | "A statement needs at least one page."
  no_neighbor     | "There's no heading that way at the same level."
  not_a_group     | "Only a subtotal can become a note, or a note a subtotal."
  page_signs      | "Signs are turned for a section of a page, and not for the whole page."
  not_a_section   | "Only a section can be carried, which is a heading that's directly on a page."
  carried_inside  | "A carried section can't go under a subtotal or a note. = ends its carry."
  carry_loop      | "That would make a loop, in which a section is carried into itself."
  no_number       | "Only a line, a subtotal or a note can be pinned."
}

pub spec fn is_well_formed(headings: [Heading]) -> Bool {
  headings.size > 0 and every at, heading in headings {
    (heading.kind is :page) == (heading.depth == 0)
      and (heading.depth == 0 or (at > 0 and heading.depth <= depth_after(headings[at - 1])))
  }
}

// The deepest that the next heading may be.
pub fn depth_after(heading: Heading) -> Int {
  if heading.kind is :line { heading.depth } else { heading.depth + 1 }
}

// Says why these headings aren't an outline, or returns none if they are one.
pub fn shape_refusal(headings: [Heading]) -> Refusal? {
  claim (result is none) == is_well_formed(headings)

  if headings.is_empty() { return :last_page }
  for at, heading in headings {
    if heading.kind is :page {
      if heading.depth > 0 { return :page_inside }
    } else if heading.depth == 0 or at == 0 {
      return :outside_page
    } else if heading.depth > depth_after(headings[at - 1]) {
      return :under_line
    }
  }

  none
}

// Returns the position of the heading that this one is directly under.
pub fn parent_of(headings: [Heading], at: Size) -> Size? {
  require at < headings.size
  claim if result is some(parent) {
    parent < at
      and headings[parent].depth < headings[at].depth
      and every between in parent + 1..at { headings[between].depth >= headings[at].depth }
  } else {
    every above in 0..at { headings[above].depth >= headings[at].depth }
  }

  headings[..at].find_last_where(above => above.depth < headings[at].depth)
}

// Returns the position after the last heading that's beneath this one.
pub fn end_of(headings: [Heading], at: Size) -> Size {
  require at < headings.size
  claim at < result <= headings.size

  var end = at + 1
  while end < headings.size and headings[end].depth > headings[at].depth { end += 1 }
  end
}

pub fn previous_sibling(headings: [Heading], at: Size) -> Size? {
  require at < headings.size

  found = try headings[..at].find_last_where(above => above.depth <= headings[at].depth)
  if headings[found].depth == headings[at].depth { found } else { none }
}

pub fn next_sibling(headings: [Heading], at: Size) -> Size? {
  require at < headings.size

  end = end_of(headings, at)
  if (try headings.get(end)).depth == headings[at].depth { end } else { none }
}

// Says where a heading is, as in "Cash, in Assets, in Balance sheet". Its own title comes first, so
// that a narrow screen shows it.
pub fn path_of(headings: [Heading], at: Size) -> Text {
  var path = copy headings[at].title, inner = at
  while parent_of(headings, inner) is some(parent) {
    path.add(", in {headings[parent].title}")
    inner = parent
  }

  path
}

// A heading's title, with as much of its path as tells it from any others of that title.
pub fn name_of(headings: [Heading], at: Size) -> Text {
  var name = copy headings[at].title, inner = at, alike = List<Size>()
  for other, each in headings {
    if other != at and each.title == name { alike.push(other) }
  }

  while not alike.is_empty() and parent_of(headings, inner) is some(parent) {
    title = headings[parent].title
    name.add(", in {title}")
    alike = alike
      .filter_map(other => parent_of(headings, other))
      .filter(other => headings[other].title == title)
    inner = parent
  }

  name
}

// The positions of the headings that are pinned.
pub fn pinned(headings: [Heading]) -> List<Size> {
  claim never panics
  claim every at in result { at < headings.size and headings[at].is_pinned }
  claim every at, each in headings {
    if each.is_pinned { result.has(at) }
  }

  List.filled_by(headings.size, at => Size(at)).filter(at => headings[at].is_pinned)
}

pub fn has_unique_ids(headings: [Heading]) -> Bool {
  headings.all(heading => headings.count(other => other.id == heading.id) == 1)
}

// A column only adds up if its numbers are all signed the same way. So a heading that's directly
// on a page, which is a *section*, decides for everything beneath it.
pub fn follow_sections(edit headings: List<Heading>) {
  claim headings.size == (old headings).size
  claim every at, each in headings {
    each.id == (old headings)[at].id
      and each.kind == (old headings)[at].kind
      and each.carried_to == (old headings)[at].carried_to
      and each.is_pinned == (old headings)[at].is_pinned
  }

  claim every at in 1..headings.size {
    if headings[at].depth > 1 { headings[at].positive_side == headings[at - 1].positive_side }
  }

  for at in 1..headings.size {
    if headings[at].depth > 1 { headings[at].positive_side = headings[at - 1].positive_side }
  }
}
