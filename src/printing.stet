// The statement as it's published: its pages, then the notes, then any unplaced figures.
import unicode
import ./figures { Year }
import ./heading { Heading, end_of }
import ./layout
import ./money
import ./statement { Statement }

const page_break = "\x0c\n"

// The least widths, so that the columns of most tables line up with each other in 78 characters.
const title_width = 48
const number_width = 10

pub fn statement_text(statement: Statement) -> Text {
  var pages = List<Text>(), notes = List<Text>()
  headings = statement.outline.headings
  for at, each in headings {
    if each.kind is :page { pages.push("{each.title}\n\n{table_under(statement, at)}") }
    if each.kind is :note {
      notes.push("Note {note_number(headings, at)}: {each.title}\n\n{table_under(statement, at)}")
    }
  }

  if not notes.is_empty() { pages.push(notes.join("\n\n")) }
  if unplaced_text(statement) is some(unplaced) { pages.push(unplaced) }
  pages.join(page_break)
}

// Notes are numbered in the order of the outline. Any other heading has a blank number.
pub fn note_number(headings: [Heading], at: Size) -> Text {
  if headings[at].kind is not :note { return "" }
  "{headings[..at].count(each => each.kind is :note) + 1}"
}

pub fn number_text(statement: Statement, at: Size, year: Year) -> Text {
  statement.column(year)[at].rounded.with_commas()
}

// The table of a page or a note. A note inside it takes one row, since it has a table of its own.
fn table_under(statement: Statement, top: Size) -> Text {
  headings = statement.outline.headings
  is_page = headings[top].kind is :page
  margin = if is_page { 1 } else { headings[top].depth }
  var rows = List<List<Text>>(), dashed = List<Size>(), at = top + 1
  if not is_page { rows.push(table_row(statement, top, 0, "")) }

  end = end_of(headings, top)
  while at < end {
    indent = headings[at].depth - margin
    if indent == 0 and not rows.is_empty() {
      if receives_section_above(headings, at) { dashed.push(rows.size) }
      rows.push(["", "", "", ""])
    }

    rows.push(table_row(statement, at, indent, note_number(headings, at)))
    at = if headings[at].kind is :note { end_of(headings, at) } else { at + 1 }
  }

  header = table_header(statement)
  for column in [2, 3] {
    width = rows.map(row => row[column].size).max() else 0
    dashes = "-".repeat(max(width, unicode.display_width(header[column])))
    for row in dashed { rows[row][column] = dashes }
  }

  layout.ruled_table(header, rows)
}

fn receives_section_above(headings: [Heading], at: Size) -> Bool {
  heading.previous_sibling(headings, at) is some(above)
    and headings[above].carried_to == headings[at].id
}

fn table_header(statement: Statement) -> List<Text> {
  [
    unicode.pad_end("Amounts in thousands", title_width),
    "Note",
    unicode.pad_start(statement.figures.current_year, number_width),
    unicode.pad_start(statement.figures.previous_year, number_width),
  ]
}

fn table_row(statement: Statement, at: Size, indent: Int, note: Str) -> List<Text> {
  [
    "  ".repeat(indent) + statement.outline.headings[at].title,
    note,
    number_text(statement, at, :current),
    number_text(statement, at, :previous),
  ]
}

fn unplaced_text(statement: Statement) -> Text? {
  unplaced = statement.unplaced()
  if unplaced.is_empty() { return none }

  header: List<Text> = [
    "Exact amounts",
    statement.figures.current_year,
    statement.figures.previous_year,
  ]
  var rows = List<List<Text>>()
  for figure in unplaced {
    rows.push([figure.label(), money.exact_text(figure.current), money.exact_text(figure.previous)])
  }

  "Unplaced figures, which aren't counted above\n\n{layout.ruled_table(header, rows)}"
}
