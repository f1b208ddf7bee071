// The figures' file as it was at the start, which is what the screen shows and what's published.
import file_details
import io

pub type Source { path: Path, pub readonly text: Text, can_read_again: Bool }

pub fn read(path: Path) -> Source {
  can_read_again = io.stat(path)?.kind == :file  // A pipe gives its contents only once.
  Source { path, text: io.read_text(path), can_read_again }
}

// How the file now compares with what was read.
pub type Status = same | changed | unreadable

pub fn Source.status(self) -> Status {
  if not @can_read_again { return :same }

  // This doesn't wait if a pipe has taken the file's place.
  now = file_details.open_regular_file(@path).read_all() catch _ { return :unreadable }
  if now == @text.bytes { :same } else { :changed }
}
