// The figures' file as it was at the start, which is what the screen shows and what's published.
import file_details
import io

pub type Source { path: Path, pub readonly text: Text, can_read_again: Bool }

pub fn read(path: Path) -> Source {
  can_read_again = io.stat(path)?.kind == :file  // A pipe gives its contents only once.
  Source { path, text: io.read_text(path), can_read_again }
}

// Returns none if the file is still what was read.
pub fn Source.warning(self) -> Text? {
  if not @can_read_again { return none }
  advice = "To use it, quit and start again."

  // This doesn't wait if a pipe has taken the file's place.
  now = file_details.open_regular_file(@path).read_all() catch _ {
    return "The figures' file can't be read now. {advice}"
  }

  if now == @text.bytes { none } else { "The figures' file has changed. {advice}" }
}
