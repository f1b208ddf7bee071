// Plain-text tables, for the files that people read.
import unicode

// Lines up rows under a ruled header. The first `text_columns` are flush left, and the rest, which
// hold numbers, are flush right.
pub fn ruled_table(header: [Text], rows: [List<Text>], text_columns: Size = 1) -> Text {
  alignments =
    List<unicode.Align>.filled_by(header.size, at => if at < text_columns { :left } else { :right })
  var all_rows: List<List<Text>> = [copy header]
  all_rows.extend(rows)
  formatted = unicode.format_table(all_rows, alignments)
  lines = formatted.lines()
  width = lines.map(line => unicode.display_width(line)).max() else panic("there's a header")

  var text = ""
  for at, line in lines {
    text.add("{line.trim_end()}\n")
    if at == 0 { text.add("{"-".repeat(width)}\n") }
  }

  text
}

test "text is flush left, and numbers are flush right" {
  expect ruled_table(["Name", "2026"], [["Blåsjø", "7"], ["Dam", "12,000"]])
    == "Name      2026\n--------------\nBlåsjø       7\nDam     12,000\n"
}
