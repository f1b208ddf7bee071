import io
import system { FakeDisk }
import ./edition_files
import ./samples { OldEdition, outline_of, put }

with Fs, Disk, FileInfo, FileControl = FakeDisk.new()

test "an edition that didn't save its numbers is loaded with those in its statement" {
  run_as_written()
  OldEdition.first_version.save_as_edition_1()

  last = edition_files.load("work", 1)
  text = io.read_text("work/edition-1/statement.txt")
  for each in last.statement.outline.headings[1..] {
    row = text.lines().first_where(line => line.trim().starts_with(each.title))
      else panic("each heading is printed")
    numbers = row.words().list().last_items(2).map(word => word.to_int())
    expect numbers == Year.all.map(year => last.printed.number(each.id, year))
  }
}

test "an edition that didn't save its numbers is loaded with the rounding of its time" {
  run_as_written()
  var outline = outline_of("Assets Claims Pledged Guarantees")
  for each in copy outline.headings[1..5] { put(edit outline, each.title, each.title) }
  io.make_folders("work/edition-1")
  io.save("work/edition-1/outline.json", outline.to_json())
  io.save(
    "work/edition-1/figures.csv",
    "account,name,2026,2025\nAssets,,1400,\nClaims,,-1400,\nPledged,,400,\nGuarantees,,400,\n",
  )

  last = edition_files.load("work", 1)
  expect outline.headings[1..5].map(each => last.printed.number(each.id, :current)) == [2, -1, 0, 0]
}
