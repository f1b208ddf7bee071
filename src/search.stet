// Matches what the user types against titles and names, ignoring case.
import unicode
import ./figures { Figure }

pub fn has_words(text: Str, query: Str) -> Bool {
  folded = unicode.fold_full(text)
  unicode.fold_full(query).words().all(word => folded.contains(word))
}

// A word that begins with a digit has to begin the account, so that 3 finds 3000 and not 1300 or
// "Turbine 3". Any other word can be anywhere in the account or the name.
pub fn matches_figure(figure: Figure, query: Str) -> Bool {
  query.words().all(word => {
    if word[0].is_digit() {
      figure.account.starts_with(word)
    } else {
      has_words(figure.label(), word)
    }
  })
}

// Ranks a title: 0 if it's just what was typed, 1 if it has all of those words, and otherwise 2.
pub fn distance(title: Str, query: Str) -> Int {
  if unicode.equals_no_case(title, query.trim()) {
    0
  } else if has_words(title, query) {
    1
  } else {
    2
  }
}

expect has_words("Blåsjø dam", "DAM BLÅ") and has_words("Dam", "") and not has_words("Dam", "dam x")

test "a number finds accounts by how they begin" {
  turbine = Figure { account: "1300", name: "Turbine 3", current: 0, previous: 0 }
  expect matches_figure(turbine, each("1", "13 turb", "BINE"))
  expect not matches_figure(turbine, each("3", "13 dam"))
}
