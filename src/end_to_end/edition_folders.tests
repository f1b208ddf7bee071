// No run works in an edition's folder, or saves into one.
import file_details
import io
import ../main
import ../samples { OldEdition, files_in }
import ./runs {
  move_hedging, note, publish_example, refusal_to_start, run_while, run_with_keys,
  start_from_example, start_from_old, try_with_keys,
}

with main

fn copy_edition(number: Int, to: Path) {
  io.make_folders(to)
  for name in io.list_names("work/edition-{number}") {
    io.save("{to}/{name}", io.read("work/edition-{number}/{name}"))
  }
}

type Route = own_name | roundabout | linked_folder | renamed | linked_outline | working_folder

// Returns the folder to give the program, and the one where edition 1 then is.
fn Route.prepare(self) -> (Text, Path) {
  match self {
    :own_name => ("work/edition-1", "work/edition-1")
    :roundabout => ("/here/work/edition-1/../edition-1/", "work/edition-1")
    :linked_folder => {
      file_details.make_symlink("work/edition-1", "latest")
      ("latest", "work/edition-1")
    }
    :renamed => {
      io.rename("work/edition-1", "final")
      ("final", "final")
    }
    :linked_outline => {
      io.remove("work/outline.json")
      file_details.make_symlink("edition-1/outline.json", "work/outline.json")
      ("work", "work/edition-1")
    }
    :working_folder => ("work", "work/edition-1")
  }
}

test "an edition's folder is refused, and the one that holds it is named" {
  publish_example()
  Env.arguments = ["work/edition-1/figures.csv", each("work/edition-1", "work/edition-1/.")]
  message = refusal_to_start()
  expect message.contains("is a published edition") and message.ends_with("instead: /here/work")

  Env.arguments = ["figures.csv", "work"]
  run_with_keys(move_hedging + "py")
  expect note(2).contains("""
    From: Power sales, in Revenue, in Blue Fell Hydro: income statement
    To:   Other revenue, in Revenue, in Blue Fell Hydro: income statement
    Figure               Year            Amount
    -------------------------------------------
    3200 Hedging result  2026  13,658,238.07 Dr
    """)
}

test "a copy of an edition is refused too, even from inside it" {
  publish_example()
  copy_edition(1, "final")
  copy_edition(1, ".")
  Env.arguments = ["figures.csv", each("final", ".")]
  message = refusal_to_start()
  expect message.contains("is a published edition")
    and message.contains("Give the folder that it was published in instead")
}

test "a folder with copies of an edition's outline, figures and statement isn't an edition" {
  publish_example()
  for name in ["figures.csv", "statement.txt"] {
    io.save("work/{name}", io.read("work/edition-1/{name}"))
  }

  run_with_keys("py")
  expect note(2).count("None.") == 4

  io.make_folders("new")
  io.save("new/outline.json", io.read("work/edition-1/outline.json"))
  Env.arguments = ["figures.csv", "new"]
  run_with_keys("py")
  expect io.read("new/edition-1/statement.txt") == io.read("work/edition-1/statement.txt")
}

test "a working folder is refused while it has the files that mark an edition, which are named" {
  publish_example()
  for name in ["statement.txt", "reclassified.txt"] {
    io.save("work/{name}", io.read("work/edition-1/{name}"))
  }

  expect refusal_to_start()
    .contains("a published edition, since it has both statement.txt and reclassified.txt")

  io.remove("work/statement.txt")
  run_with_keys("")

  mark = each("checksums.sha256", "printed.json")
  io.save("work/{mark}", io.read("work/edition-1/{mark}"))
  expect refusal_to_start().contains("since it has {mark}")
}

test "no run changes an edition, however it's reached, and even if it has lost a file" {
  old_edition = each<OldEdition?>(:first_version, :before_carries, none)
  if old_edition is some(edition) { start_from_old(edition) } else { publish_example() }
  lost = each<Text?>(none, "figures.csv", "outline.json", "printed.json")
  if lost is some(name) { io.remove("work/edition-1/{name}") }
  route = each(Route.all)
  (given, published) = route.prepare()
  before = files_in(published)

  Env.arguments = ["figures.csv", given]
  exit_code = try_with_keys("lNew\rpy")
  expect files_in(published) == before
  if lost is none {
    expect exit_code == if route is :working_folder { 0 } else { 1 }
  }
}

test "an outline that becomes a link into an edition during a run isn't saved through it" {
  publish_example()
  before = files_in("work/edition-1")
  (exit_code, _) = run_while(["lNew\rq"], () => Route.linked_outline.prepare())
  expect exit_code == 1 and Log.lines[0].contains("is a link into /here/work/edition-1")
  expect files_in("work/edition-1") == before
}

test "an outline can still be a link to a folder that isn't an edition" {
  start_from_example()
  io.make_folders("work/kept")
  io.rename("work/outline.json", "work/kept/outline.json")
  file_details.make_symlink(
    each("kept/outline.json", "../work/kept/outline.json"),
    "work/outline.json",
  )
  run_with_keys("lStock\r")
  expect io.read_text("work/kept/outline.json").contains("Stock")
}
