// The notes of everything that has been reclassified since the last edition, and since last year's.
import ./carry
import ./changes { Pairing, Reclassified }
import ./edition { Edition, Printed }
import ./figures { Year }
import ./heading { name_of, path_of }
import ./layout
import ./money
import ./statement { Statement }

pub fn since(last: Frozen<Edition>?, now: Statement) -> Text {
  published = last else return "This is the first edition, so nothing has been reclassified.\n"
  text(published.value, now)
}

pub fn since_last_year(last_year: Frozen<Edition>?, now: Statement) -> Text {
  published = last_year else return "There is no earlier edition for {now.figures.previous_year}.\n"
  text(published.value, now)
}

fn text(last: Edition, now: Statement) -> Text {
  before = last.statement
  pairings = changes.pair_headings(before.outline.headings, now.outline.headings)
  [
    "Reclassified since edition {last.number}\n" + renamed_years(last, now),
    section("Figures that moved", moved_figures(before, now)),
    section(
      "Headings that changed",
      pairings.map(each => heading_changes(before, now, each)).join("")
        + changed_carries("No longer carried", before, now)
        + changed_carries("Now carried", now, before),
    ),
    comparison("Source figures that changed", restated_figures(before, now), last, now),
    comparison("Printed numbers that changed", changed_numbers(last, now, pairings), last, now),
  ].join("\n")
}

// A line for each year that's compared with one of another name.
fn renamed_years(last: Edition, now: Statement) -> Text {
  before = last.statement.figures
  var lines = ""
  for year in Year.all {
    earlier = before.same_year(now.figures, year) else continue
    (was, name) = (before.year_name(earlier), now.figures.year_name(year))
    if was != name {
      lines.add("{name} is compared with edition {last.number}'s {was}.\n")
    }
  }

  lines
}

fn section(title: Str, body: Str) -> Text {
  "{title}\n{"=".repeat(title.size)}\n{if body.is_empty() { "None.\n" } else { body }}"
}

// A section that only covers the years that both editions show, and so has to name any other.
fn comparison(title: Str, body: Str, last: Edition, now: Statement) -> Text {
  left_out = Year.all.filter(year => last.statement.figures.same_year(now.figures, year) is none)
  warnings = left_out
    .map(year => now.figures.year_name(year))
    .map(name => "Not compared: {name}, since edition {last.number} has no year of that name.\n")
    .join("")
  if left_out == Year.all { section(title, warnings) } else { section(title, body) + warnings }
}

// A table for each pair of lines that figures have moved between.
fn moved_figures(before: Statement, now: Statement) -> Text {
  known = Set.of(before.figures.all.map(figure => figure.account))
  var groups = Map<Text, List<List<Text>>>()
  for entry in changes.reclassified(before, now) {
    is_new = not known.has(entry.figure.account)
    route = "From: {origin(before, entry, is_new)}\nTo:   {place(now, entry.to)}\n"
    groups.get_or_insert(route, []).push([
      entry.figure.label(),
      now.figures.year_name(entry.year),
      money.exact_text(entry.figure.amount(entry.year)),
    ])
  }

  groups
    .map((route, rows) => {
      route + layout.ruled_table(["Figure", "Year", "Amount"], rows.sorted_by(row => row[0][..]), 2)
    })
    .join("\n")
}

fn origin(before: Statement, entry: Reclassified, is_new: Bool) -> Text {
  if is_new and entry.from is none { "(new account)" } else { place(before, entry.from) }
}

fn place(statement: Statement, line: Size?) -> Text {
  if line is some(at) { path_of(statement.outline.headings, at) } else { "(unplaced)" }
}

fn heading_changes(before: Statement, now: Statement, pairing: Pairing) -> Text {
  match pairing {
    :added(at) => "Added: {place(now, at)}\n"
    :removed(was) => "Removed: {place(before, was)}\n"
    :kept(was, at) => {
      earlier = before.outline.headings[was]
      later = now.outline.headings[at]
      var lines = ""
      if changes.has_moved(before.outline, was, now.outline, at) {
        lines.add("Moved: {place(before, was)}\n   to: {place(now, at)}\n")
      }

      if earlier.title != later.title {
        lines.add("Renamed: {earlier.title}\n     to: {place(now, at)}\n")
      }

      if earlier.kind != later.kind { lines.add("Now a {later.kind}: {place(now, at)}\n") }
      if earlier.positive_side != later.positive_side and later.depth == 1 {
        lines.add("Now with {later.positive_side}s positive: {place(now, at)}\n")
      }

      lines
    }
  }
}

// An entry for each carry that this statement has and the other doesn't.
fn changed_carries(label: Str, statement: Statement, other: Statement) -> Text {
  headings = statement.outline.headings
  changes.carries_only_in(headings, other.outline.headings)
    .map(at => {
      line = carry.line_of(headings, at)
      "{label}: {place(statement, at)}\n{"to".pad_start(label.size)}: {place(statement, line)}\n"
    })
    .join("")
}

fn restated_figures(before: Statement, now: Statement) -> Text {
  var rows = List<List<Text>>()
  for entry in changes.restated(before, now) {
    rows.push([
      entry.figure.label(),
      now.figures.year_name(entry.year),
      money.exact_text(entry.was),
      money.exact_text(entry.now),
    ])
  }

  if rows.is_empty() {
    ""
  } else {
    layout.ruled_table(["Figure", "Year", "Was", "Now"], rows, 2)
  }
}

// This covers the years that both editions print, and includes what only the rounding changed.
fn changed_numbers(last: Edition, now: Statement, pairings: [Pairing]) -> Text {
  printed = Printed.of(now)
  var rows = List<List<Text>>()
  for year in Year.all {
    name = now.figures.year_name(year)
    earlier = last.statement.figures.same_year(now.figures, year) else continue
    for pairing in pairings {
      (headings, at) = match pairing {
        :kept(_, at) | :added(at) => (now.outline.headings[..], at)
        :removed(was) => (last.statement.outline.headings[..], was)
      }

      old_number = last.printed.number(headings[at].id, earlier)
      new_number = printed.number(headings[at].id, year)
      if old_number != new_number {
        rows.push([
          name_of(headings, at),
          name,
          number_or_blank(old_number),
          number_or_blank(new_number),
        ])
      }
    }
  }

  if rows.is_empty() { return "" }
  layout.ruled_table(["In thousands", "Year", "Was", "Now"], rows, 2)
}

fn number_or_blank(number: Int?) -> Text { number?.with_commas() else "" }
