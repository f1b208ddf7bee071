// The folder that holds a company's outline, and a folder for each edition:
//
//     outline.json
//     edition-1/statement.txt, reclassified.txt, reclassified-since-last-year.txt
//     edition-1/outline.json, figures.csv           what it was made from
//     edition-1/printed.json                        its numbers, for later editions' notes
import file_trees
import io
import json
import system
import ./change_note
import ./edition { Edition, Printed }
import ./figures { Figures }
import ./outline { Outline }
import ./printing
import ./statement { Statement }

// A saved file isn't valid. It's left as it is, for someone to mend.
pub data Damaged { name: Text, reason: Text }

Damaged is Shown {
  fn text(self) -> LogLine { "{system.unquoted_line("{@name} is damaged: {@reason}")}" }
}

pub data Contents { outline: Outline, last_edition: Frozen<Edition>?, last_year: Frozen<Edition>? }

// A new edition, and the one that it was compared with as last year's.
pub data Published { edition: Edition, last_year: Frozen<Edition>? }

// Creates the folder if it's new, and keeps other runs out of it until the result is dropped.
pub fn lock(folder: Path) -> io.Lock {
  claim never uses files except [io.make_folders, io.lock]

  io.make_folders(folder)
  io.lock("{folder}/", 0s)
}

// If the outline has been deleted, work starts again from the last edition's. `now` says which year
// is last year.
pub fn load(folder: Path, now: Figures) -> Contents {
  last_edition = load_last_edition(folder)
  last_year = load_last_year(folder, last_edition, now)
  published = if last_edition is some(last) { last.statement.outline } else { Outline.new() }
  saved = io.read(outline_path(folder)) catch io.Error { reason: :missing, .. } {
    return Contents { outline: published, last_edition, last_year }
  }

  var outline = decode_outline(saved, "outline.json")
  outline.reserve_ids(published)  // It may have been restored from before that edition.
  Contents { outline, last_edition, last_year }
}

fn outline_path(folder: Path) -> Path { "{folder}/outline.json" }

pub fn save_outline(folder: Path, outline: Outline) {
  claim never uses files except [io.save]
  claim before io.save(path, _, _) { path == outline_path(folder) }

  io.save(outline_path(folder), outline.to_json())
}

// Saves the next edition, whose folder appears whole or not at all. `source` is the text that the
// statement's figures were read from.
pub fn publish(folder: Path, statement: Statement, source: Str) -> Published {
  // It writes once, by a call that's all or nothing and that refuses a name which is taken.
  claim never uses files except [
    files.read,
    file_trees.save_tree_with,
    file_trees.TreeWriter.add_file,
  ]
  claim file_trees.save_tree_with.calls.size <= 1
  claim before file_trees.save_tree_with(_, options, _) {
    options.durable and not options.replace_target
  }

  claim if succeeds { file_trees.save_tree_with returned _ }

  // This is read again, since a save that was reported as failed may have been made after all.
  last = load_last_edition(folder)
  last_year = load_last_year(folder, last, statement.figures)
  next = Edition.new(edition.next_number(last), statement)
  files: List<(Text, Text)> = [
    ("statement.txt", printing.statement_text(statement)),
    ("reclassified.txt", change_note.since(last, statement)),
    ("reclassified-since-last-year.txt", change_note.since_last_year(last_year, statement)),
    ("outline.json", statement.outline.to_json()),
    ("figures.csv", source),
    ("printed.json", next.printed.to_json()),
  ]
  options = system.TreeOptions { max_total_bytes: Size.largest(), mode: 0o666 }
  file_trees.save_tree_with("{folder}/{edition_name(next.number)}", options, (edit tree) => {
    for (name, text) in files { tree.add_file(name, add => add(text)) }
  })

  Published { edition: next, last_year }
}

pub fn edition_name(number: Int) -> Text { "edition-{number}" }

fn edition_number(name: Str) -> Int? {
  number = try (try name.strip_prefix("edition-")).to_int()
  if number >= 1 and name == edition_name(number) { number } else { none }
}

fn edition_numbers(folder: Path) -> List<Int> {
  io.list_names(folder).filter_map(name => edition_number(name)).sorted()
}

fn load_last_edition(folder: Path) -> Frozen<Edition>? {
  load_edition(folder, try edition_numbers(folder).last())
}

// The edition with the highest number whose first year is the second of `now`. Only its figures say
// which year an edition is for, so if they can't be read, it can't be passed over.
fn load_last_year(folder: Path, last: Frozen<Edition>?, now: Figures) -> Frozen<Edition>? {
  latest = try last
  if is_year_before(latest.statement.figures, now) { return latest }
  for number in edition_numbers(folder).filter(each => each < latest.number).reversed() {
    published = load_figures(folder, edition_name(number))
    if is_year_before(published, now) { return load_edition(folder, number) }
  }

  none
}

fn is_year_before(published: Figures, now: Figures) -> Bool {
  published.same_year(now, :previous) == :current
}

fn load_edition(folder: Path, number: Int) -> Frozen<Edition> {
  name = edition_name(number)
  outline = decode_outline(io.read("{folder}/{name}/outline.json"), "{name}/outline.json")
  statement = Statement.new(outline, load_figures(folder, name))
  printed = load_printed(folder, name, statement)
  Frozen.of(Edition { number, statement, printed })
}

fn load_figures(folder: Path, edition_folder: Str) -> Figures {
  source = io.read_text("{folder}/{edition_folder}/figures.csv")
  figures.parse(source) catch e {
    fail Damaged { name: "{edition_folder}/figures.csv", reason: "{e}" }
  }
}

// Only the editions of this program's first version have no printed.json.
fn load_printed(folder: Path, edition_folder: Str, statement: Statement) -> Printed {
  saved = io.read(
    "{folder}/{edition_folder}/printed.json"
  ) catch io.Error { reason: :missing, .. } {
    return Printed.of_first_version(statement)
  }

  name = "{edition_folder}/printed.json"
  printed = json.decode_saved<Printed>(saved) catch e { fail Damaged { name, reason: "{e}" } }
  if not printed.covers(statement) {
    fail Damaged { name, reason: "its headings aren't those of the outline" }
  }

  printed
}

fn decode_outline(saved: [u8], name: Str) -> Outline {
  outline = json.decode_saved<Outline>(saved) catch e { fail Damaged { name, reason: "{e}" } }
  if outline.headings.any(each => each.kind is :page and each.is_pinned) {
    fail Damaged { name, reason: "a page is pinned" }
  }

  outline
}
