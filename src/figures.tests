const header = "account,name,2026,2025\n"

test "figures are read in order, and a blank amount is zero" {
  expect parse(header + "1920,Bank,10.50,-3\n,,,\n3000,\"Sales, spot\",-7,\n") == Figures {
    current_year: "2026",
    previous_year: "2025",
    all: [
      Figure { account: "1920", name: "Bank", current: 10.5, previous: -3 },
      Figure { account: "3000", name: "Sales, spot", current: -7, previous: 0 },
    ],
  }
}

test "a spreadsheet's semicolons, decimal commas and byte-order mark are understood" {
  figures = parse("\u{feff}Account;Name;2025/26;2024/25\r\n1920; Bank ;10,50;-3,1\r\n")
  expect figures.current_year == "2025/26"
  expect figures.all == [Figure { account: "1920", name: "Bank", current: 10.5, previous: -3.1 }]
}

test "names that are full of commas don't decide the separator" {
  rows =
    "6000;Dams, gates, tunnels, roads, other;10,50;\n6010;Turbines, other;1;\n6020;Cars, other;2;\n"
  expect parse("account;name;2026;2025\n \n" + rows).all.map(figure => figure.current)
    == [10.5, 1, 2]
}

test "a name can't break a printed line" {
  expect parse(header + "1,\"Dam\n\x0cgates\x1b\",1,1").all[0].name == "Dam gates\u{fffd}"
}

test "a first figure is never mistaken for the header" {
  first_row = each("", "1920,Bank,10,20", "account,name,now,then", "account,name,2026,2026")
  expect parse(first_row) fails BadRow { line: 1, problem: :bad_header }
}

test "a bad row is refused by its line" {
  expect parse(header + "1,a,1,1\n1,b,2,2") fails BadRow { line: 3, problem: :repeated_account }
  expect parse(header + "1,a,1,1,1") fails BadRow { line: 2, problem: :wrong_cell_count }
  expect parse(header + " ,Total,1,1") fails BadRow { line: 2, problem: :no_account }
  expect parse(header + "1,a,1,1.005") fails BadRow { line: 2, problem: :bad_amount }
}

test "a bad row's line counts blank lines, and those inside a cell" {
  expect parse(header + "\n1,\"a\nb\",1,1\n,,,\n1,c,2,2\n2,d,1,1") fails BadRow {
    line: 6,
    problem: :repeated_account,
  }

  expect parse("\n\n1920,Bank,10,20") fails BadRow { line: 3, problem: :bad_header }
}

test "a quote that's never closed refuses the file, and doesn't swallow the rows after it" {
  expect parse(header + "1,\"a,1,1\n2,b,2,2") fails csv.ParseError { kind: :unclosed_quote, .. }
}

type WrittenRow { name: u8, current: i32, previous: i32, gap: Gap? }
type Gap = empty_cells | empty_line | spaces

const names: List<Text> = ["", "Bank", "a,b,c,d,e", "a;b;c;d;e", `12" pipe`, "Blåsjø", "1|2|3|4|5"]

fn written_amount(cents: Int, point: Str) -> Text {
  if cents == 0 { return "" }
  "{if cents < 0 { "-" } else { "" }}{cents.abs() / 100}{point}{(cents.abs() % 100).zero_pad(2)}"
}

test "a valid file is accepted, and gives the amounts that were written" (rows: List<WrittenRow>) {
  (separator, point) = each((",", "."), (";", ","), ("\t", ","), ("|", "."))
  first_row = each(header, `"Account","Name","2026","2025"` + "\n")
  has_one_name = each(false, true)
  var text = first_row.replace(",", separator), expected = List<Figure>()
  for account, row in rows {
    name = names[Int(if has_one_name { rows[0].name } else { row.name }) % names.size]
    quoted = if name.contains(separator) or name.has('"') {
      "\"{name.replace(`"`, `""`)}\""
    } else {
      name
    }

    if row.gap is some(gap) {
      text.add(match gap {
        :empty_cells => separator.repeat(3) + "\n"
        :empty_line => "\n"
        :spaces => "  \n"
      })
    }

    amounts = [row.current, row.previous].map(cents => written_amount(cents, point))
    text.add(["{account}", quoted, amounts.join(separator)].join(separator) + "\n")
    expected.push(Figure {
      account: "{account}",
      name,
      current: Money.units(row.current),
      previous: Money.units(row.previous),
    })
  }

  expect parse(text).all == expected
}

test "a year's amounts can reach the limit but not pass it" {
  full = header + "1,a,6000000000000000,1\n2,b,-4000000000000000,1\n"
  expect parse(full).all.size == 2
  expect parse(full + "3,c,0.01,1") fails BadRow { line: 4, problem: :too_large }
  expect parse(header + "1,a,1,-92233720368547758.08") fails BadRow { line: 2, problem: :too_large }
}

test "damaged text is refused or read, and never panics" (at: u8, byte: u8) {
  var bytes = copy (header + "1920,\"Bank\",10.50,-3\n3000,Sales,-7,\n").bytes
  bytes[Int(at) % bytes.size] = byte
  _ = parse(bytes.utf8_lossy()) catch _ { return }
}

// The earlier file's years that are the same as the later one's first and second.
fn matched(earlier: Str, later: Str) -> List<Year?> {
  (before, now) = (parse("account,name,{earlier}"), parse("account,name,{later}"))
  Year.all.map(year => before.same_year(now, year))
}

test "years with the same digits in the same order are the same" {
  expect matched("2026,2025", "2027,2026 restated") == [none, :current]
  expect matched("2025/26,2024/25", "FY 2025-26,År 2024–25") == [:current, :previous]
  expect matched("2026,2025", "2062,02025") == [none, none]
}

test "a file with the same digits in both columns is matched by whole names alone" {
  expect matched("2026 restated,2026", "2027,2026") == [none, :previous]
  expect matched("2026 actual,2026 budget", "2027,2026") == [none, none]
  expect matched("2026,2025", "2026 budget,2026") == [none, :current]
}
