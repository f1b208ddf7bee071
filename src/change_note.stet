// The note of everything that has been reclassified since the last edition.
import ./changes { Pairing, Reclassified }
import ./figures { Year }
import ./heading { path_of }
import ./layout
import ./money
import ./printing
import ./statement { Statement }

pub fn text(before: Statement, edition: Int, now: Statement) -> Text {
  pairings = changes.pair_headings(before.outline.headings, now.outline.headings)
  [
    "Reclassified since edition {edition}\n",
    section("Figures that moved", moved_figures(before, now)),
    section(
      "Headings that changed",
      pairings.map(each => heading_changes(before, now, each)).join(""),
    ),
    section("Source figures that changed", restated_figures(before, now)),
    section("Printed numbers that changed", changed_numbers(before, now, pairings)),
  ].join("\n")
}

fn section(title: Str, body: Str) -> Text {
  "{title}\n{"=".repeat(title.size)}\n{if body.is_empty() { "None.\n" } else { body }}"
}

// A table for each pair of lines that figures have moved between.
fn moved_figures(before: Statement, now: Statement) -> Text {
  known = Set.of(before.figures.all.map(figure => figure.account))
  var groups = Map<Text, List<List<Text>>>()
  for entry in changes.reclassified(before, now) {
    is_new = not known.has(entry.figure.account)
    route = "From: {origin(before, entry, is_new)}\nTo:   {place(now, entry.to)}\n"
    groups.get_or_insert(route, []).push([
      entry.figure.label(),
      now.figures.year_name(entry.year),
      money.exact_text(entry.figure.amount(entry.year)),
    ])
  }

  groups
    .map((route, rows) => {
      route + layout.ruled_table(["Figure", "Year", "Amount"], rows.sorted_by(row => row[0][..]), 2)
    })
    .join("\n")
}

fn origin(before: Statement, entry: Reclassified, is_new: Bool) -> Text {
  if is_new and entry.from is none { "(new account)" } else { place(before, entry.from) }
}

fn place(statement: Statement, line: Size?) -> Text {
  if line is some(at) { path_of(statement.outline.headings, at) } else { "(unplaced)" }
}

fn heading_changes(before: Statement, now: Statement, pairing: Pairing) -> Text {
  match pairing {
    :added(at) => "Added: {place(now, at)}\n"
    :removed(was) => "Removed: {place(before, was)}\n"
    :kept(was, at) => {
      earlier = before.outline.headings[was]
      later = now.outline.headings[at]
      var lines = ""
      if changes.has_moved(before.outline, was, now.outline, at) {
        lines.add("Moved: {place(before, was)}\n   to: {place(now, at)}\n")
      }

      if earlier.title != later.title {
        lines.add("Renamed: {earlier.title}\n     to: {place(now, at)}\n")
      }

      if earlier.kind != later.kind { lines.add("Now a {later.kind}: {place(now, at)}\n") }
      if earlier.positive_side != later.positive_side and later.depth == 1 {
        lines.add("Now with {later.positive_side}s positive: {place(now, at)}\n")
      }

      lines
    }
  }
}

fn restated_figures(before: Statement, now: Statement) -> Text {
  var rows = List<List<Text>>()
  for entry in changes.restated(before, now) {
    rows.push([
      entry.figure.label(),
      now.figures.year_name(entry.year),
      money.exact_text(entry.was),
      money.exact_text(entry.now),
    ])
  }

  if rows.is_empty() {
    ""
  } else {
    layout.ruled_table(["Figure", "Year", "Was", "Now"], rows, 2)
  }
}

// This covers the years that both editions print, and includes what only the rounding changed.
fn changed_numbers(before: Statement, now: Statement, pairings: [Pairing]) -> Text {
  var rows = List<List<Text>>()
  for year in Year.all {
    name = now.figures.year_name(year)
    earlier = before.figures.year_named(name) else continue
    for pairing in pairings {
      (each, old_number, new_number) = match pairing {
        :kept(was, at) => (
          now.outline.headings[at],
          printing.number_text(before, was, earlier),
          printing.number_text(now, at, year),
        )
        :added(at) => (now.outline.headings[at], Text(), printing.number_text(now, at, year))
        :removed(was) =>
          (before.outline.headings[was], printing.number_text(before, was, earlier), Text())
      }

      if each.kind is not :page and old_number != new_number {
        rows.push([each.title, name, old_number, new_number])
      }
    }
  }

  if rows.is_empty() { return "" }
  layout.ruled_table(["In thousands", "Year", "Was", "Now"], rows, 2)
}
