// A statement that has been published. Editions are numbered from 1.
import ./change_note
import ./statement { Statement }

pub data Edition { number: Int, statement: Statement }

pub fn next_number(last: Frozen<Edition>?) -> Int {
  if last is some(edition) { edition.number + 1 } else { 1 }
}

pub fn note_since(last: Frozen<Edition>?, now: Statement) -> Text {
  edition = last else return "This is the first edition, so nothing has been reclassified.\n"
  change_note.text(edition.statement, edition.number, now)
}
