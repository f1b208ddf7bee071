// The folder that holds a company's outline.
import io
import json
import ./outline { Outline }

// A saved file isn't valid. It's left as it is, for someone to mend.
pub data Damaged { name: Text, error: json.Error }

// Creates the folder if it's new, and keeps other runs out of it until the result is dropped.
pub fn lock(folder: Path) -> io.Lock {
  io.make_folders(folder)
  io.lock("{folder}/", 0s)
}

pub fn load_outline(folder: Path) -> Outline? {
  saved = io.read("{folder}/outline.json") catch io.Error { reason: :missing, .. } { return none }
  json.decode_saved<Outline>(saved) catch error { fail Damaged { name: "outline.json", error } }
}

pub fn save_outline(folder: Path, outline: Outline) {
  io.save("{folder}/outline.json", outline.to_json())
}
