// The working folder, which holds a company's outline.json and a folder for each edition. What's in
// those is up to edition_files.stet.
import file_trees
import io
import system
import ./edition { Edition, Editions }
import ./edition_files
import ./figures { Figures }
import ./outline { Outline }
import ./statement { Statement }

part folder/guard

// The folder's own outline.json isn't valid. It's left as it is, for someone to mend.
pub data DamagedOutline { reason: Text }

DamagedOutline is Shown {
  fn text(self) -> LogLine { "outline.json is damaged: {system.unquoted_line(@reason)}" }
}

pub data Contents { outline: Outline, editions: Editions }

// Creates the folder if it's new, and keeps other runs out of it until the result is dropped.
pub fn lock(folder: Path) -> io.Lock {
  claim never uses files except [files.read, io.make_folders, io.lock]
  claim before io.make_folders(_, _) { keep_out_of_editions(folder) returned _ }

  keep_out_of_editions(folder)
  io.make_folders(folder)
  io.lock("{folder}/", 0s)
}

// If the outline has been deleted, work starts again from the last edition's. `now` says which year
// is last year.
pub fn load(folder: Path, now: Figures) -> Contents {
  editions = load_editions(folder, now)
  saved = io.read(outline_path(folder)) catch io.Error { reason: :missing, .. } {
    outline = if editions.last is some(last) { last.statement.outline } else { Outline.new() }
    return Contents { outline, editions }
  }

  outline = Outline.from_json(saved) catch e { fail DamagedOutline { reason: e.reason } }
  Contents { outline, editions }
}

fn outline_path(folder: Path) -> Path { "{folder}/outline.json" }

pub fn save_outline(folder: Path, outline: Outline) {
  claim never uses files except [files.read, io.save]
  claim before io.save(path, _, _) {
    path == outline_path(folder) and keep_out_of_editions(folder) returned _
  }

  keep_out_of_editions(folder)
  io.save(outline_path(folder), outline.to_json())
}

// Saves the next edition, whose folder appears whole or not at all. `source` is the text that the
// statement's figures were read from. Returns what the next notes will compare with.
pub fn publish(folder: Path, statement: Statement, source: Str) -> Editions {
  // It writes once, by a call that's all or nothing and that refuses a name which is taken.
  claim never uses files except [
    files.read,
    file_trees.save_tree_with,
    file_trees.TreeWriter.add_file,
  ]
  claim file_trees.save_tree_with.calls.size <= 1
  claim before file_trees.save_tree_with(_, options, _) {
    options.durable and not options.replace_target and keep_out_of_editions(folder) returned _
  }

  claim if succeeds { file_trees.save_tree_with returned _ }

  keep_out_of_editions(folder)

  // These are read again, since a save that was reported as failed may have been made after all.
  earlier = load_editions(folder, statement.figures)
  next = Edition.new(earlier.next_number(), statement)
  edition_files.save(folder, next, source, earlier)
  Editions { last: Frozen.of(next), last_year: earlier.last_year }
}

fn load_editions(folder: Path, now: Figures) -> Editions {
  last = load_last_edition(folder)
  Editions { last, last_year: load_last_year(folder, last, now) }
}

fn edition_numbers(folder: Path) -> List<Int> {
  io.list_names(folder).filter_map(name => edition_files.number_of(name)).sorted()
}

fn load_last_edition(folder: Path) -> Frozen<Edition>? {
  Frozen.of(edition_files.load(folder, try edition_numbers(folder).last()))
}

// The edition with the highest number whose first year is the second of `now`. Only its figures say
// which year an edition is for, so if they can't be read, it can't be passed over.
fn load_last_year(folder: Path, last: Frozen<Edition>?, now: Figures) -> Frozen<Edition>? {
  latest = try last
  if is_year_before(latest.statement.figures, now) { return latest }
  for number in edition_numbers(folder).filter(each => each < latest.number).reversed() {
    published = edition_files.load_figures(folder, number)
    if is_year_before(published, now) { return Frozen.of(edition_files.load(folder, number)) }
  }

  none
}

fn is_year_before(published: Figures, now: Figures) -> Bool {
  published.same_year(now, :previous) == :current
}
