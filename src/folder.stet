// The folder that holds a company's outline, and a folder for each edition:
//
//     outline.json
//     edition-1/statement.txt, reclassified.txt
//     edition-1/outline.json, figures.csv           what it was made from
import file_trees
import io
import json
import system
import ./edition { Edition }
import ./figures
import ./outline { Outline }
import ./printing
import ./statement { Statement }

// A saved file isn't valid. It's left as it is, for someone to mend.
pub data Damaged { name: Text, reason: Text }

Damaged is Shown {
  fn text(self) -> LogLine { "{system.unquoted_line("{@name} is damaged: {@reason}")}" }
}

pub data Contents { outline: Outline, last_edition: Frozen<Edition>? }

// Creates the folder if it's new, and keeps other runs out of it until the result is dropped.
pub fn lock(folder: Path) -> io.Lock {
  io.make_folders(folder)
  io.lock("{folder}/", 0s)
}

// If the outline has been deleted, work starts again from the last edition's.
pub fn load(folder: Path) -> Contents {
  last_edition = load_last_edition(folder)
  published = if last_edition is some(last) { last.statement.outline } else { Outline.new() }
  saved = io.read("{folder}/outline.json") catch io.Error { reason: :missing, .. } {
    return Contents { outline: published, last_edition }
  }

  var outline = decode_outline(saved, "outline.json")
  outline.reserve_ids(published)  // It may have been restored from before that edition.
  Contents { outline, last_edition }
}

pub fn save_outline(folder: Path, outline: Outline) {
  io.save("{folder}/outline.json", outline.to_json())
}

// Saves the next edition, whose folder appears whole or not at all. `source` is the text that the
// statement's figures were read from.
pub fn publish(folder: Path, statement: Statement, source: Str) -> Edition {
  // This is read again, since a save that was reported as failed may have been made after all.
  last = load_last_edition(folder)
  number = edition.next_number(last)
  files: List<(Text, Text)> = [
    ("statement.txt", printing.statement_text(statement)),
    ("reclassified.txt", edition.note_since(last, statement)),
    ("outline.json", statement.outline.to_json()),
    ("figures.csv", source),
  ]
  options = system.TreeOptions { max_total_bytes: Size.largest(), mode: 0o666 }
  file_trees.save_tree_with("{folder}/{edition_name(number)}", options, (edit tree) => {
    for (name, text) in files { tree.add_file(name, add => add(text)) }
  })

  Edition { number, statement }
}

pub fn edition_name(number: Int) -> Text { "edition-{number}" }

fn edition_number(name: Str) -> Int? {
  number = try (try name.strip_prefix("edition-")).to_int()
  if number >= 1 and name == edition_name(number) { number } else { none }
}

fn load_last_edition(folder: Path) -> Frozen<Edition>? {
  number = try io.list_names(folder).filter_map(name => edition_number(name)).max()
  name = edition_name(number)
  outline = decode_outline(io.read("{folder}/{name}/outline.json"), "{name}/outline.json")
  source = io.read_text("{folder}/{name}/figures.csv")
  published = figures.parse(source) catch e {
    fail Damaged { name: "{name}/figures.csv", reason: "{e}" }
  }

  Frozen.of(Edition { number, statement: Statement.new(outline, published) })
}

fn decode_outline(saved: [u8], name: Str) -> Outline {
  json.decode_saved<Outline>(saved) catch e { fail Damaged { name, reason: "{e}" } }
}
