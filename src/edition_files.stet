// An edition's files: what they're called, how they're written, and the only way to read them,
// which checks that they're as they were published.
//
// An edition's checksums.sha256 has a line for each other file, as the sha256sum command writes
// them. It ends with a comment that has the checksum of those lines, so that damage to it isn't
// blamed on another file. The edition's printed.json says that it has one, so that losing it
// doesn't make the edition pass for one from before there were checksums.
import codec
import file_trees
import io
import json
import sha256
import system
import ./change_note
import ./edition { Edition, Editions, Printed }
import ./figures { Figures }
import ./first_version
import ./outline { Outline }
import ./printing
import ./statement { Statement }

// The outline and the figures are what the edition was made from. With its printed numbers, they're
// what later editions' notes compare with.
table File    | file_name: Str {
  statement   | "statement.txt"
  note        | "reclassified.txt"
  yearly_note | "reclassified-since-last-year.txt"
  outline     | "outline.json"
  figures     | "figures.csv"
  printed     | "printed.json"
  checksums   | "checksums.sha256"
}

pub fn folder_name(number: Int) -> Text { "edition-{number}" }

// Returns the number of the edition whose folder has this name.
pub fn number_of(name: Str) -> Int? {
  number = try (try name.strip_prefix("edition-")).to_int()
  if number >= 1 and name == folder_name(number) { number } else { none }
}

test "only an edition's own name counts" {
  expect number_of("edition-12") == 12
  expect number_of(each("edition-0", "edition-02", "edition-2 copy", "outline.json")) is none
}

// Names the files that show a folder to be an edition, if it is one. Its own name says nothing, and
// a working folder may well have an outline.json, a figures.csv and a copy of statement.txt.
pub fn sign_in(folder: Path) -> Text? {
  for file in [File.printed, File.checksums] {
    if file.is_in(folder) { return file.file_name }
  }

  if File.statement.is_in(folder) and File.note.is_in(folder) {
    return "both {File.statement.file_name} and {File.note.file_name}"
  }

  none
}

fn File.is_in(self, folder: Path) -> Bool { io.exists("{folder}/{@file_name}") }

// Saves an edition in the working folder, where it appears whole or not at all. `source` is the
// text that its figures were read from.
pub fn save(folder: Path, edition: Edition, source: Str, earlier: Editions) {
  statement = edition.statement
  var files: List<(File, Text)> = [
    (:statement, printing.statement_text(statement)),
    (:note, change_note.since(earlier.last, statement)),
    (:yearly_note, change_note.since_last_year(earlier.last_year, statement)),
    (:outline, statement.outline.to_json()),
    (:figures, source),
    (:printed, edition.printed.to_json()),
  ]
  lines = files.map(((file, text)) => line_for(file, text)).join("")
  files.push((:checksums, lines + last_line(lines)))

  options = system.TreeOptions { max_total_bytes: Size.largest(), mode: 0o666 }
  file_trees.save_tree_with("{folder}/{folder_name(edition.number)}", options, (edit tree) => {
    for (file, text) in files { tree.add_file(file.file_name, add => add(text)) }
  })
}

fn checksum(bytes: [u8]) -> Text { codec.hex(sha256.sha256(bytes)) }

fn line_for(file: File, bytes: [u8]) -> Text { "{checksum(bytes)}  {file.file_name}\n" }

fn last_line(lines: [u8]) -> Text { "# {checksum(lines)}\n" }

// A file of an edition isn't as it was published. It's left as it is, for someone to mend.
pub data Damaged { edition: Text, file: Text, reason: Text }

Damaged is Shown {
  fn text(self) -> LogLine {
    advice = "Restore it, or withdraw the edition by deleting its folder."
    "{system.unquoted_line("{@edition}/{@file} is damaged: {@reason}. {advice}")}"
  }
}

pub fn load(folder: Path, number: Int) -> Edition {
  reader = Reader.open(folder, number)
  statement = Statement.new(reader.outline(), reader.figures())
  printed = reader.printed() else first_version.printed(statement)
  if not printed.covers(statement) {
    fail reader.damaged(:printed, "its headings aren't those of the outline")
  }

  Edition { number, statement, printed }
}

// These say which years an edition is for, with no need to load the rest.
pub fn load_figures(folder: Path, number: Int) -> Figures { Reader.open(folder, number).figures() }

// `checksums` is none for an edition from before there were any.
type Reader { folder: Path, name: Text, checksums: List<u8>? }

fn Reader.open(folder: Path, number: Int) -> Reader {
  var reader = Reader { folder, name: folder_name(number), checksums: none }
  saved = reader.read_unchecked(:checksums) else {
    if reader.should_have_checksums() { fail reader.missing(:checksums) }
    return reader
  }

  lines = saved.cut('#').0
  if saved != concat([lines, last_line(lines)]) { fail reader.changed(:checksums) }
  reader.checksums = copy lines
  reader
}

// Numbers that can't be read say nothing. That's reported wherever they're needed.
fn Reader.should_have_checksums(self) -> Bool {
  (@printed()?.has_checksums == true) catch _ { false }
}

fn Reader.outline(self) -> Outline {
  saved = @read(:outline)
  Outline.from_json(saved) catch e { fail @damaged(:outline, e.reason) }
}

fn Reader.figures(self) -> Figures {
  source = @read(:figures).into_text() else fail @damaged(:figures, "it isn't UTF-8")
  figures.parse(source) catch e { fail @damaged(:figures, "{e}") }
}

// Returns none for an edition of this program's first version, which didn't save its numbers.
fn Reader.printed(self) -> Printed? {
  saved = try @read_optional(:printed)
  json.decode_saved<Printed>(saved) catch e { fail @damaged(:printed, "{e}") }
}

fn Reader.read(self, file: File) -> List<u8> { @read_optional(file) else fail @missing(file) }

// Returns none only if the file is missing from an edition that has no checksums.
fn Reader.read_optional(self, file: File) -> List<u8>? {
  saved = @read_unchecked(file)
  lines = @checksums else return saved
  bytes = saved else fail @missing(file)
  if not lines.contains(line_for(file, bytes)) { fail @changed(file) }
  bytes
}

fn Reader.read_unchecked(self, file: File) -> List<u8>? {
  io.read("{@folder}/{@name}/{file.file_name}") catch io.Error { reason: :missing, .. } { none }
}

fn Reader.damaged(self, file: File, reason: Str) -> Damaged {
  Damaged { edition: @name, file: file.file_name, reason }
}

fn Reader.missing(self, file: File) -> Damaged { @damaged(file, "it's missing") }

fn Reader.changed(self, file: File) -> Damaged {
  @damaged(file, "it has changed since it was published")
}
