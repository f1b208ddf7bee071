// The only way to read an edition's files, which checks that they're as they were published.
//
// An edition's checksums.sha256 has a line for each other file, as the sha256sum command writes
// them. It ends with a comment that has the checksum of those lines, so that damage to it isn't
// blamed on another file. The edition's printed.json says that it has one, so that losing it
// doesn't make the edition pass for one from before there were checksums.
import codec
import io
import json
import sha256
import system
import ./edition { Printed }

pub const checksums_name = "checksums.sha256"

// A file of an edition isn't as it was published. It's left as it is, for someone to mend.
pub data Damaged { edition: Text, file: Text, reason: Text }

Damaged is Shown {
  fn text(self) -> LogLine {
    advice = "Restore it, or withdraw the edition by deleting its folder."
    "{system.unquoted_line("{@edition}/{@file} is damaged: {@reason}. {advice}")}"
  }
}

// Takes the names and contents of an edition's files, and adds the file of their checksums.
pub fn with_checksums(take files: List<(Text, Text)>) -> List<(Text, Text)> {
  lines = files.map(((name, text)) => line_for(name, text)).join("")
  files.push((checksums_name, lines + last_line(lines)))
  files
}

fn checksum(bytes: [u8]) -> Text { codec.hex(sha256.sha256(bytes)) }

fn line_for(file: Str, bytes: [u8]) -> Text { "{checksum(bytes)}  {file}\n" }

fn last_line(lines: [u8]) -> Text { "# {checksum(lines)}\n" }

// `checksums` is none for an edition from before there were any.
pub type EditionFiles { folder: Path, name: Text, checksums: List<u8>? }

// Opens the edition of this name in the working folder.
pub fn open(folder: Path, name: Str) -> EditionFiles {
  var files = EditionFiles { folder, name, checksums: none }
  saved = files.read_unchecked(checksums_name) else {
    if files.should_have_checksums() { fail files.damaged(checksums_name, "it's missing") }
    return files
  }

  lines = saved.cut('#').0
  if saved != concat([lines, last_line(lines)]) { fail files.changed(checksums_name) }
  files.checksums = copy lines
  files
}

// A printed.json that can't be read says nothing. That's reported wherever its numbers are needed.
fn EditionFiles.should_have_checksums(self) -> Bool {
  json.decode_saved<Printed>(@read("printed.json")).has_checksums catch _ { false }
}

pub fn EditionFiles.read(self, file: Str) -> List<u8> {
  @read_optional(file) else fail @damaged(file, "it's missing")
}

// Returns none only if the file is missing from an edition that has no checksums.
pub fn EditionFiles.read_optional(self, file: Str) -> List<u8>? {
  saved = @read_unchecked(file)
  lines = @checksums else return saved
  bytes = saved else fail @damaged(file, "it's missing")
  if not lines.contains(line_for(file, bytes)) { fail @changed(file) }
  bytes
}

fn EditionFiles.read_unchecked(self, file: Str) -> List<u8>? {
  io.read("{@folder}/{@name}/{file}") catch io.Error { reason: :missing, .. } { none }
}

pub fn EditionFiles.damaged(self, file: Str, reason: Str) -> Damaged {
  Damaged { edition: @name, file, reason }
}

fn EditionFiles.changed(self, file: Str) -> Damaged {
  @damaged(file, "it has changed since it was published")
}
