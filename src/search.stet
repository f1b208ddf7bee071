// Matches what the user types against titles and names, ignoring case.
import unicode
import ./figures { Figure }

pub fn has_words(text: Str, query: Str) -> Bool {
  folded = unicode.fold_full(text)
  unicode.fold_full(query).words().all(word => folded.contains(word))
}

// The first word can be the start of the account, so that 3 finds 3000 and not 1300. Only among
// several words is a number looked for in the name, so "turbine 3" finds Turbine 3 and 3 doesn't.
// A word that doesn't begin with a digit can be anywhere in the account or the name.
pub fn matches_figure(figure: Figure, query: Str) -> Bool {
  words = query.words().list()
  for at, word in words {
    is_found = if word[0].is_digit() {
      (at == 0 and figure.account.starts_with(word))
        or (words.size > 1 and has_number(figure.name, word))
    } else {
      has_words(figure.label(), word)
    }

    if not is_found { return false }
  }

  true
}

// Whether the name has the word somewhere with no digit just before or after it.
fn has_number(name: Str, word: Str) -> Bool {
  (folded, sought) = (unicode.fold_full(name), unicode.fold_full(word))
  for at in 0..folded.size {
    rest = folded.bytes[at..].strip_prefix(sought) else continue
    if folded.get(at - 1) is not some('0'..='9') and rest.first() is not some('0'..='9') {
      return true
    }
  }

  false
}

// Ranks a title: 0 if it's just what was typed, 1 if it has all of those words, and otherwise 2.
pub fn distance(title: Str, query: Str) -> Int {
  if unicode.equals_no_case(title, query.trim()) {
    0
  } else if has_words(title, query) {
    1
  } else {
    2
  }
}

expect has_words("Blåsjø dam", "DAM BLÅ") and has_words("Dam", "") and not has_words("Dam", "dam x")

test "a number finds accounts by how they begin" {
  turbine = Figure { account: "1300", name: "Turbine 3", current: 0, previous: 0 }
  expect matches_figure(turbine, each("1", "13 turb", "BINE"))
  expect not matches_figure(turbine, each("3", "13 dam"))
}
