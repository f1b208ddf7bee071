// Keeps the program from taking a published edition for its working folder.
part of folder

// Saving here would change a published edition. `path` is that edition's full path.
pub type InEdition = folder(path: Text, sign: Text) | linked_outline(path: Text)

InEdition is Shown {
  fn text(self) -> LogLine {
    message = match self {
      :folder(path, sign) => "{path} is a published edition, since it has {sign}. {advice(path)}"
      :linked_outline(path) =>
        "outline.json is a link into {path}, which is a published edition. Use a copy instead."
    }

    "{system.unquoted_line(message)}"
  }
}

// Only an edition that still has its own name says where it came from.
fn advice(edition_path: Str) -> Text {
  start = "Give the folder that it was published in instead"
  if edition_path.cut_last('/') is (parent, some(name))
      and edition_files.number_of(name) is not none {
    "{start}: {parent}"
  } else {
    "{start}, the one that holds your edition-N folders."
  }
}

// Fails if the folder is an edition, or if a save of its outline would follow a link into one.
fn keep_out_of_editions(folder: Path) {
  if edition_files.sign_in(folder) is some(sign) {
    fail InEdition.folder(io.real_path(folder), sign)
  }

  saved_at = io.real_path(outline_path(folder)) catch io.Error { reason: :missing, .. } { return }
  holder = saved_at.cut_last('/').0

  // The limits keep a link from leading out of the folder, so only its subfolders matter.
  below = holder.strip_prefix("{io.real_path(folder)}/") else return
  subfolder = folder.inside(below) else panic("a real path has no .. in it")
  if edition_files.sign_in(subfolder) is not none { fail InEdition.linked_outline(holder) }
}
