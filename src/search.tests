// Names are built from parts, so a test knows which numbers are in one without searching it.
type Number = Int where 0 <= it <= 6
type Part { number: Number, before: Spacer, after: Spacer }
type Parts = List<Part> where it.size <= 4

table Spacer | text: Str {
  space      | " "
  dash       | "-"
  letter     | "Å"
}

// Each of these begins, ends or is inside another.
const numbers: List<Text> = ["1", "2", "11", "12", "21", "121", "01"]

fn turbine(account: Number, parts: [Part]) -> Figure {
  rest = parts.map(part => "{part.before.text}{numbers[part.number]}{part.after.text}").join("")
  Figure { account: numbers[account], name: "Turbine{rest}", current: 0, previous: 0 }
}

test "a number among several words finds the names that have that very number" (
  account: Number,
  parts: Parts,
  sought: Number,
) {
  figure = turbine(account, parts)
  number = numbers[sought]
  is_in_name = parts.any(part => part.number == sought)
  begins_account = figure.account.starts_with(number)
  expect matches_figure(figure, "turb {number}") == is_in_name
  expect matches_figure(figure, "{number} turb") == (is_in_name or begins_account)
  expect matches_figure(figure, " {number} ") == begins_account
  expect not matches_figure(figure, each("dam {number}", "{number} dam"))
}

test "a figure is found by its whole name, in either case, with or without its account" (
  account: Number,
  parts: Parts,
) {
  figure = turbine(account, parts)
  query = each(figure.name, figure.label())
  expect matches_figure(figure, query) and matches_figure(figure, unicode.lower(query))
}

test "a word that begins with a digit may have other characters, in either case" {
  shaft = Figure { account: "1300", name: "Shaft 2B, stage 11.1.1", current: 0, previous: 0 }
  expect matches_figure(shaft, each("shaft 2b", "shaft 2B,", "shaft 2", "stage 1.1"))
  expect not matches_figure(shaft, each("shaft 2c", "stage 11.", "2b"))
}
