const header = "account,name,2026,2025\n"

test "figures are read in order, and a blank amount is zero" {
  expect parse(header + "1920,Bank,10.50,-3\n,,,\n3000,\"Sales, spot\",-7,\n") == Figures {
    current_year: "2026",
    previous_year: "2025",
    all: [
      Figure { account: "1920", name: "Bank", current: 10.5, previous: -3 },
      Figure { account: "3000", name: "Sales, spot", current: -7, previous: 0 },
    ],
  }
}

test "a spreadsheet's semicolons, decimal commas and byte-order mark are understood" {
  figures = parse("\u{feff}Account;Name;2025/26;2024/25\r\n1920; Bank ;10,50;-3,1\r\n")
  expect figures.current_year == "2025/26"
  expect figures.all == [Figure { account: "1920", name: "Bank", current: 10.5, previous: -3.1 }]
}

test "a name can't break a printed line" {
  expect parse(header + "1,\"Dam\n\x0cgates\x1b\",1,1").all[0].name == "Dam gates\u{fffd}"
}

test "a first figure is never mistaken for the header" {
  first_row = each("", "1920,Bank,10,20", "account,name,now,then", "account,name,2026,2026")
  expect parse(first_row) fails BadRow { line: 1, problem: :bad_header }
}

test "a bad row is refused by its line" {
  expect parse(header + "1,a,1,1\n1,b,2,2") fails BadRow { line: 3, problem: :repeated_account }
  expect parse(header + "1,a,1,1,1") fails BadRow { line: 2, problem: :wrong_cell_count }
  expect parse(header + " ,Total,1,1") fails BadRow { line: 2, problem: :no_account }
  expect parse(header + "1,a,1,1.005") fails BadRow { line: 2, problem: :bad_amount }
}

test "a year's amounts can reach the limit but not pass it" {
  full = header + "1,a,6000000000000000,1\n2,b,-4000000000000000,1\n"
  expect parse(full).all.size == 2
  expect parse(full + "3,c,0.01,1") fails BadRow { line: 4, problem: :too_large }
}

test "damaged text is refused or read, and never panics" (at: u8, byte: u8) {
  var bytes = copy (header + "1920,\"Bank\",10.50,-3\n3000,Sales,-7,\n").bytes
  bytes[Int(at) % bytes.size] = byte
  _ = parse(bytes.utf8_lossy()) catch _ { return }
}
