import ./outline { Outline, Placement }
import ./samples { carried_outline, carry_to, figures_of, open_year, outline_of, position, put }

fn first_outline() -> Outline {
  var outline = outline_of("Sales(Spot Other) Costs(Grid Spare)")
  put(edit outline, "3000", "Spot")
  put(edit outline, "3010", "Spot")
  put(edit outline, "4000", "Grid")
  outline
}

fn first_statement() -> Statement {
  rows: List<Text> = ["3000,Spot,-9000,-8000", "3010,Reserves,-2000,-1000", "4000,Tariff,3000,3000"]
  Statement.new(first_outline(), figures_of(rows))
}

test "an edition with no changes says so" {
  expect text(Edition.new(4, first_statement()), first_statement()).count("None.") == 4
}

test "the next year's note gives each move, and what it does to the published comparatives" {
  var outline = first_outline()
  put(edit outline, "3010", "Other")
  put(edit outline, "3020", "Other")
  outline.remove(position(outline, "Spare"))
  _ = outline.move_under(position(outline, "Grid"), position(outline, "Sales"))
  outline.rename(position(outline, "Other"), "Services")
  outline.toggle_note(position(outline, "Costs"))
  outline.flip_signs(position(outline, "Costs"))
  _ = outline.add(position(outline, "Costs"), :line, "Wages")
  rows: List<Text> = [
    "3000,Spot,-7000,-9000.01", "3010,Reserves,-4000,-2000", "3020,Origin,-1000,",
    "4000,Tariff,3000,3000",
  ]

  now = Statement.new(outline, figures_of(rows, "2027,2026"))
  expect text(Edition.new(1, first_statement()), now) == """
    Reclassified since edition 1

    Figures that moved
    ==================
    From: Spot, in Sales, in Income statement
    To:   Services, in Sales, in Income statement
    Figure         Year       Amount
    --------------------------------
    3010 Reserves  2027  4,000.00 Cr
    3010 Reserves  2026  2,000.00 Cr

    From: (new account)
    To:   Services, in Sales, in Income statement
    Figure       Year       Amount
    ------------------------------
    3020 Origin  2027  1,000.00 Cr

    Headings that changed
    =====================
    Renamed: Other
         to: Services, in Sales, in Income statement
    Moved: Grid, in Costs, in Income statement
       to: Grid, in Sales, in Income statement
    Now a note: Costs, in Income statement
    Now with credits positive: Costs, in Income statement
    Added: Wages, in Costs, in Income statement
    Removed: Spare, in Costs, in Income statement

    Source figures that changed
    ===========================
    Figure     Year          Was          Now
    -----------------------------------------
    3000 Spot  2026  9,000.00 Cr  9,000.01 Cr
    Not compared: 2027, since edition 1 has no year of that name.

    Printed numbers that changed
    ============================
    In thousands  Year  Was  Now
    ----------------------------
    Sales         2026  -11   -8
    Spot          2026  -11   -9
    Services      2026    0   -2
    Costs         2026    3    0
    Wages         2026         0
    Spare         2026    0
    Not compared: 2027, since edition 1 has no year of that name.

    """
}

// The next year's note, when Power's comparative has been restated.
fn restating_note(first_years: Str, next_years: Str) -> Text {
  var outline = outline_of("Sales Other")
  for (account, line) in [("3000", "Sales"), ("3100", "Sales"), ("3900", "Other")] {
    put(edit outline, account, line)
  }

  for title in ["Sales", "Other"] { outline.flip_signs(position(outline, title)) }
  first: List<Text> = [
    "3000,Power,-900000,-800000", "3100,Certificates,-50000,-40000", "3900,Rent,-10000,-10000",
  ]
  next: List<Text> = [
    "3000,Power,-950000,-880000", "3100,Certificates,-60000,-50000", "3900,Rent,-10000,-10000",
  ]
  before = Statement.new(outline, figures_of(first, first_years))
  text(Edition.new(1, before), Statement.new(outline, figures_of(next, next_years)))
}

test "a restatement is listed under the heading 2026 restated" {
  expect restating_note("2026,2025", "2027,2026 restated") == """
    Reclassified since edition 1
    2026 restated is compared with edition 1's 2026.

    Figures that moved
    ==================
    None.

    Headings that changed
    =====================
    None.

    Source figures that changed
    ===========================
    Figure      Year                     Was            Now
    -------------------------------------------------------
    3000 Power  2026 restated  900,000.00 Cr  880,000.00 Cr
    Not compared: 2027, since edition 1 has no year of that name.

    Printed numbers that changed
    ============================
    In thousands  Year           Was  Now
    -------------------------------------
    Sales         2026 restated  950  930
    Not compared: 2027, since edition 1 has no year of that name.

    """
}

test "years are matched by their digits, unless a file has those in both columns" {
  note = restating_note("2026,2025", "2027,FY2026")
  expect note.contains("\nFY2026 is compared with edition 1's 2026.\n")
    and note.contains("FY2026  950  930")

  years = each(
    ("2026,2025", "2027,31.12.2026"),
    ("2026,2025", "2026 actual,2026 budget"),
    ("2026 actual,2026 budget", "2027,2026"),
  )
  unmatched = restating_note(years.0, years.1)
  expect unmatched.count("Not compared: ") == 4 and not unmatched.contains("is compared with")
}

test "a year with other digits in its name isn't reported as unchanged" {
  now = Statement.new(first_outline(), figures_of(["3000,Spot,-7000,-5000"], "2027,31.12.2026"))
  note = text(Edition.new(1, first_statement()), now)
  expect note.ends_with("""
    Source figures that changed
    ===========================
    Not compared: 2027, since edition 1 has no year of that name.
    Not compared: 31.12.2026, since edition 1 has no year of that name.

    Printed numbers that changed
    ============================
    Not compared: 2027, since edition 1 has no year of that name.
    Not compared: 31.12.2026, since edition 1 has no year of that name.

    """)
}

test "a changed number says which of two lines with the same title it's on" {
  var outline = outline_of("Assets(Swaps) Debts(Swaps)")
  figures = figures_of(["1,Swap,5000,0"])
  put(edit outline, "1", "Swaps")
  before = Statement.new(outline, figures)
  outline.place("1", Placement { debit: 4, credit: 4 })
  expect text(Edition.new(1, before), Statement.new(outline, figures)).ends_with("""
    Assets            2026    5    0
    Swaps, in Assets  2026    5    0
    Debts             2026    0    5
    Swaps, in Debts   2026    0    5

    """)
}

test "a change of line ends one carry and begins another, and moves no figure" {
  figures = figures_of(open_year)
  var outline = carried_outline()
  before = Statement.new(outline, figures)
  carry_to(edit outline, "Profit", "Capital")
  expect text(Edition.new(1, before), Statement.new(outline, figures)) == """
    Reclassified since edition 1

    Figures that moved
    ==================
    None.

    Headings that changed
    =====================
    No longer carried: Profit, in Income statement
                   to: Result, in Equity, in Balance sheet
    Now carried: Profit, in Income statement
             to: Capital, in Equity, in Balance sheet

    Source figures that changed
    ===========================
    None.

    Printed numbers that changed
    ============================
    In thousands  Year    Was    Now
    --------------------------------
    Capital       2026  1,000  1,501
    Result        2026    501      0
    Capital       2025  1,000    900
    Result        2025   -100      0

    """
}
