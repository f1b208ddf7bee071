import system { FakeDisk }
import unix { FakeProcess }
import ./money { Money }
import ./printing
import ./samples { OldEdition, carry_to, files_in, outline_of, put, squeezed_rows }

with Fs, Disk, FileInfo, FileControl = FakeDisk.new(), Process = FakeProcess.new()

const source = "account,name,2026,2025\n1920,Bank,1500,-2400\n"

fn publish_with_line(title: Str) -> Int {
  publish("work", Statement.new(outline_of(title), figures.parse(source)), source).last_number()
}

// Publishes a second edition under a fault, and compares it with one that was published without.
// `start_fault` and `end_fault` are called on either side of it. Returns whether it was reported
// saved.
fn check_second_edition(start_fault: fn(), end_fault: fn()) -> Bool {
  run_as_written()
  io.make_folders("work")
  _ = publish_with_line("Cash")
  first = files_in("work/edition-1")
  _ = publish_with_line("Stock")
  whole = files_in("work/edition-2")
  io.remove_tree("work/edition-2")

  start_fault()
  number = publish_with_line("Stock") catch _ { 0 }
  end_fault()

  is_saved = io.exists("work/edition-2")
  if number == 2 { expect is_saved }
  if is_saved {
    expect files_in("work/edition-2") == whole
    expect io.read_text("work/edition-2/statement.txt").contains("Stock")
    expect io.read_text("work/edition-2/reclassified.txt").contains("Renamed: Cash")
    expect io.read_text("work/edition-2/reclassified-since-last-year.txt")
      == "There is no earlier edition for 2025.\n"
  }

  expect publish_with_line("Dams") == if is_saved { 3 } else { 2 }
  expect files_in("work/edition-1") == first
  if is_saved { expect files_in("work/edition-2") == whole }
  number == 2
}

test "a power cut leaves a whole edition or none" {
  steps = each(0..=50)
  is_reported =
    check_second_edition(() => { Disk.power_loss_after = steps }, () => Disk.restart(each(0..6)))

  // So the cuts run from before the first step to after the last.
  if steps == 0 or steps == 50 { expect is_reported == (steps == 50) }
}

test "a disk that fills partway leaves a whole edition or none" {
  room = each(0..=30) * 100
  is_reported =
    check_second_edition(() => { Disk.free_bytes = room }, () => { Disk.free_bytes = 1_000_000 })
  if room == 0 or room == 3000 { expect is_reported == (room == 3000) }
}

test "a sync that fails leaves a whole edition or none" {
  syncs = each(0..=15)
  is_reported = check_second_edition(
    () => { Disk.syncs_before_failure = syncs },
    () => {
      Disk.syncs_before_failure = none
      Disk.restart(each(0..6))
    },
  )

  if syncs == 0 or syncs == 15 { expect is_reported == (syncs == 15) }
}

test "the last edition is the highest by number, and not by spelling" {
  run_as_written()
  io.make_folders("work")
  for number in 1..=11 { expect publish_with_line("Line{number}") == number }
  expect io.read_text("work/edition-11/reclassified.txt").contains("Renamed: Line10\n")
}

test "an edition is loaded as it was published, whatever its titles and accounts are" (
  title: Text,
  account: Text,
  cents: i32,
) {
  run_as_written()
  amount = Money.units(cents)
  text = "account,name,2026,2025\n\"a{account.replace(`"`, `""`)}\",,{amount},{-amount}\n"
  closing = figures.parse(text)
  var outline = outline_of("Assets(Cash) #Debts(Overdraft)")
  put(edit outline, closing.all[0].account, "Cash", if_credit: "Overdraft")
  outline.flip_signs(3)
  outline.rename(2, figures.clean(title))

  io.make_folders("work")
  published = publish("work", Statement.new(outline, closing), text)
  loaded = load_last_edition("work") else panic("there's an edition")
  expect published.last == loaded
  expect io.read_text("work/edition-1/statement.txt") == printing.statement_text(loaded.statement)
}

// Each edition has the account on a line of its own, and an amount that's its number.
fn publish_draft(edit outline: Outline, number: Int, years: Str) {
  _ = outline.add(0, :line, "Line{number}")
  put(edit outline, "1920", "Line{number}")
  text = "account,name,{years}\n1920,Bank,{number},{number}\n"
  _ = publish("work", Statement.new(outline, figures.parse(text)), text)
}

type DraftYear = Int where 2025 <= it <= 2028
type Draft { year: DraftYear, is_fiscal: Bool, withdraws: u8? }
type Drafts = List<Draft> where it.size <= 12

test "the note since last year is about that year's latest edition, whatever came between" (
  drafts: Drafts,
) {
  run_as_written()
  io.make_folders("work")
  var outline = Outline.new(), years = List<(Int, Int)>()  // each edition's number and first year
  for draft in drafts {
    if draft.withdraws is some(choice) and Int(choice) < years.size {
      io.remove_tree("work/edition-{years.remove(choice).0}")
    }

    number = (years.last()?.0 else 0) + 1
    comparative = if draft.is_fiscal { "FY{draft.year - 1}" } else { "{draft.year - 1}" }
    publish_draft(edit outline, number, "{draft.year},{comparative}")
    note = io.read_text("work/edition-{number}/reclassified-since-last-year.txt")
    if years.last_where(each => each.1 == draft.year - 1) is some((earlier, _)) {
      expect note.starts_with("Reclassified since edition {earlier}\n")
      expect note.contains("From: Line{earlier}, in Income statement\nTo:   Line{number}, in")
      expect note.contains("{comparative}  {earlier}.00 Dr  {number}.00 Dr\n")
    } else {
      expect note == "There is no earlier edition for {comparative}.\n"
    }

    years.push((number, draft.year))
  }
}

// Edition 2 is last year's, and editions 3 and 4 are drafts of this year's.
fn publish_four_drafts() -> Outline {
  run_as_written()
  io.make_folders("work")
  var outline = Outline.new()
  for at, years in ["2026,2025", "2026,2025", "2027,2026", "2027,2026"] {
    publish_draft(edit outline, at + 1, years)
  }

  outline
}

fn publish_with_damage(name: Str) {
  var outline = publish_four_drafts()
  io.Folder.open_to_edit("work").save(name, "\{")
  publish_draft(edit outline, 5, "2027,2026")
}

test "a damaged edition that is or could be last year's is named, and isn't skipped" {
  name = each(
    "edition-2/outline.json",
    "edition-2/figures.csv",
    "edition-2/printed.json",
    "edition-3/figures.csv",
  )
  var message = ""
  publish_with_damage(name) catch e { message = "{e}" }
  expect message.starts_with("{name} is damaged") and not io.exists("work/edition-5")
}

test "damage to a file that neither note needs doesn't stop an edition" {
  publish_with_damage(each("edition-1/figures.csv", "edition-3/outline.json"))
  expect io.read_text("work/edition-5/reclassified-since-last-year.txt")
    .starts_with("Reclassified since edition 2\n")
}

type Harm = lose | cut(at: u16) | flip(at: u16, bit: u8) | add_space(at: u16)

fn Harm.apply(self, edition: Path, name: Str) {
  var bytes = io.read("{edition}/{name}")
  match self {
    :lose => return io.remove("{edition}/{name}")
    :cut(at) => bytes.truncate(bytes.size - 1 - Int(at) % bytes.size)
    :flip(at, bit) => bytes[Int(at) % bytes.size] ^= u8(1) << (bit % 8)
    :add_space(at) => bytes.insert(Int(at) % (bytes.size + 1), ' ')
  }

  io.save("{edition}/{name}", bytes)
}

// Of edition 3, only the year is needed, which its figures give.
fn is_needed(number: Int, name: Str) -> Bool {
  not name.ends_with(".txt")
    and (number is 2 | 4 or (number == 3 and name is not "outline.json" | "printed.json"))
}

test "whatever befalls a file of an edition, the notes are the same or that file is named" (
  harm: Harm,
) {
  text = "account,name,2027,2026\n1920,Bank,9000,9000\n"
  statement = Statement.new(publish_four_drafts(), figures.parse(text))
  _ = publish("work", statement, text)
  unharmed = files_in("work/edition-5")
  io.remove_tree("work/edition-5")

  for number in 1..=4 {
    edition: Path = "work/edition-{number}"
    for name in io.list_names(edition) {
      whole = io.read("{edition}/{name}")
      harm.apply(edition, name)
      var message = ""
      _ = publish("work", statement, text) catch e { message = "{e}" }
      if is_needed(number, name) {
        expect message.starts_with("edition-{number}/{name} is damaged")
        expect not io.exists("work/edition-5")
      } else {
        expect message == "" and files_in("work/edition-5") == unharmed
        io.remove_tree("work/edition-5")
      }

      io.save("{edition}/{name}", whole)
    }
  }
}

test "a file that's restored from the wrong edition is named" {
  var outline = publish_four_drafts(), message = ""
  name = each("figures.csv", "outline.json", "printed.json")
  io.save("work/edition-4/{name}", io.read("work/edition-3/{name}"))
  publish_draft(edit outline, 5, "2027,2026") catch e { message = "{e}" }
  expect message.starts_with("edition-4/{name} is damaged")
}

fn load_edition_before_carries() -> Frozen<Edition> {
  run_as_written()
  OldEdition.before_carries.save_as_edition_1()
  load_last_edition("work") else panic("there's an edition")
}

test "an outline from before there were carries prints as it did" {
  last = load_edition_before_carries()
  expect printing.statement_text(last.statement) == io.read_text("work/edition-1/statement.txt")
}

test "the old example can do without its closing entry, once its profit is carried" {
  var outline = copy load_edition_before_carries().statement.outline
  carry_to(edit outline, "Profit for the year", "Retained earnings")
  text = io.read_text("work/edition-1/figures.csv")
    .replace("8960,Transferred to equity,218073347.74,157065132.58\n", "")
    .replace("-681849950.39,-441516658.86", "-463776602.65,-284451526.28")
  _ = publish("work", Statement.new(outline, figures.parse(text)), text)

  rows = squeezed_rows(io.read_text("work/edition-2/statement.txt"))
  expect rows.has(
    each(
      "Assets 3,590,789 3,297,179",
      "Equity and liabilities 3,590,789 3,297,179",
      "Retained earnings 681,850 441,517",
      "Profit for the year 218,073 157,065",
    )
  )
  expect io.read_text("work/edition-2/reclassified.txt").contains("""
    Now carried: Profit for the year, in Blue Fell Hydro: income statement
             to: Retained earnings, in Equity, in Equity and liabilities,
    """)
}
