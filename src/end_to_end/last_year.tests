// The note since last year, and which edition that is.
import io
import ../folder
import ../main
import ../samples { outline_of, position, put }
import ./runs { figures_2026, note, publish_from, screen_after, take_away_checksums, yearly_note }

with main

const figures_2027 = """
  account,name,2027,2026
  3000,Power,-950000,-900000
  3100,Certificates,-60000,-50000
  3900,Rent,-10000,-10000
  """

fn publish_first_edition(source: Str = figures_2026) {
  run_as_written()
  var outline = outline_of("Sales Other")
  for (account, line) in [("3000", "Sales"), ("3100", "Sales"), ("3900", "Other")] {
    put(edit outline, account, line)
  }

  for title in ["Sales", "Other"] { outline.flip_signs(position(outline, title)) }
  outline.rename(position(outline, "Other"), "Other revenue")
  io.make_folders("work")
  folder.save_outline("work", outline)
  publish_from(source)
}

// Editions 2 and 3 are for 2027, and both have the certificates under Other revenue.
fn publish_two_drafts() {
  publish_first_edition()
  publish_from(figures_2027, "/3100\rmother\r")
  publish_from(figures_2027)
}

// Runs the program, and returns the screen's lines after the keys and then W, without the scroll
// bar.
fn previewed(keys: Str, meanwhile: fn()) -> List<Text> {
  screen_after(meanwhile, keys + "W").lines().map(line => Text(line.first_bytes(79).trim_end()))
}

test "the year's first draft has the same two notes, however last year is headed" {
  publish_first_edition()
  expect yearly_note(1) == "There is no earlier edition for 2025.\n"

  name = each("2026 restated", "FY2026")
  publish_from(figures_2027.replace("2026", name).replace("-900000", "-880000"))
  expect yearly_note(2) == note(2)
  expect note(2).contains("{name} is compared with edition 1's 2026.\n")
    and note(2).contains("3000 Power  {name}  900,000.00 Cr  880,000.00 Cr\n")
    and note(2).contains("Sales         {name}  950  930\n")
  expect io.read_text("work/edition-2/statement.txt").contains("{name}\n")
}

test "a year that matches no edition's first has no earlier edition" {
  (first_years, name) = each(("2026,2025", "31.12.2026"), ("2026 actual,2026 budget", "2026"))
  publish_first_edition(figures_2026.replace("2026,2025", first_years))
  publish_from(figures_2027.replace("2026", name))
  expect yearly_note(2) == "There is no earlier edition for {name}.\n"
  expect note(2).count("Not compared: ") == 4
}

test "a second draft still discloses what was reclassified since last year" {
  publish_two_drafts()
  expect note(3).count("None.") == 4
  expect yearly_note(3) == """
    Reclassified since edition 1

    Figures that moved
    ==================
    From: Sales, in Income statement
    To:   Other revenue, in Income statement
    Figure             Year        Amount
    -------------------------------------
    3100 Certificates  2027  60,000.00 Cr
    3100 Certificates  2026  50,000.00 Cr

    Headings that changed
    =====================
    None.

    Source figures that changed
    ===========================
    None.
    Not compared: 2027, since edition 1 has no year of that name.

    Printed numbers that changed
    ============================
    In thousands   Year  Was  Now
    -----------------------------
    Sales          2026  950  900
    Other revenue  2026   10   60
    Not compared: 2027, since edition 1 has no year of that name.

    """
}

test "a move that's reversed isn't disclosed, and last year can be published again" {
  publish_two_drafts()
  publish_from(figures_2027, "/3100\rmsales\r")
  expect note(4).contains("From: Other revenue, in Income statement\nTo:   Sales, in")
  expect yearly_note(4).starts_with("Reclassified since edition 1\n")
    and yearly_note(4).count("None.") == 4

  publish_from(figures_2026)
  publish_from(figures_2027)
  expect yearly_note(6).starts_with("Reclassified since edition 5\n")
}

test "W shows the note since last year that's then published" {
  publish_first_edition()
  publish_from(figures_2027, "/3100\rmother\r")
  shown = previewed(each("", "py"), () => {})
  publish_from(figures_2027)
  expect shown[1..21] == yearly_note(3).lines()[..20].map(line => Text(line))
  expect shown.has("3100 Certificates  2026  50,000.00 Cr")
}

test "once publishing has found last year's edition withdrawn, W agrees" {
  publish_two_drafts()
  shown = previewed("py", () => io.remove_tree("work/edition-1"))
  expect shown.has("There is no earlier edition for 2026.")
  expect yearly_note(4) == "There is no earlier edition for 2026.\n"
}

test "a damaged edition of last year stops the program, and nothing is changed" {
  publish_two_drafts()
  io.save("work/edition-1/outline.json", "\{")
  before = copy Fs.files
  Stdin.after(1s, "pyq")
  expect main.main() == 1 and Log.lines[0].contains("edition-1/outline.json is damaged")
  expect Fs.files == before
}

test "an edition from before there were two notes can be last year's" {
  publish_first_edition()
  take_away_checksums()
  io.remove("work/edition-1/reclassified-since-last-year.txt")
  if each(false, true) { io.remove("work/edition-1/printed.json") }
  publish_from(figures_2027, "/3100\rmother\r")
  publish_from(figures_2027)
  expect yearly_note(3) == note(2) and note(2).contains("Sales          2026  950  900")
}
