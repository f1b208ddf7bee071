// Draws the outline's rows. Headings are in thousands, as they'll be printed, and figures are
// exact.
import unicode
import extra/term_ui as ui
import extra/tui { Style }
import ./app { App }
import ./carry
import ./figures { Year }
import ./money
import ./printing
import ./rows { FigureRow, Row }

const plain = Style {}
const muted = Style { dim: true }
const picked = Style { color: :magenta, bold: true }
const warning = Style { color: :yellow }
const alert = Style { color: :yellow, bold: true }

// Last year's column has room for tens of billions. A longer amount pushes the rest of its row
// aside.
const last_column_width = 20

pub fn column_titles(app: App) {
  style = Style { bold: true, underline: true }
  ui.row(style: style, () => {
    ui.label("Headings in thousands", style: style, width: :fill)
    amounts(style, year => "{app.statement.figures.year_name(year)}   ")
    ui.label("", width: :fixed(1))
  })
}

pub fn row(app: App, listed: Row) {
  ui.row(() => match listed {
    :heading(at) => heading_row(app, at)
    :figure(figure) => figure_row(app, figure)
    :received(section, line) => received_row(app, section, line)
    :unplaced_title => ui.label("Unplaced figures ({app.listing.unplaced_count})", style: alert)
  })
}

fn heading_row(app: App, at: Size) {
  each = app.headings()[at]
  arrow = if app.folds.is_open(each) { "▾" } else { "▸" }
  (suffix, style) = match each.kind {
    :page => ("", Style { color: :cyan, bold: true })
    :subtotal => ("", Style { bold: true })
    :note => (" [note {printing.note_number(app.headings(), at)}]", Style { color: :green })
    :line => (" ({app.listing.figure_counts[at]})", plain)
  }

  carried = if carry.line_of(app.headings(), at) is some(line) {
    " → {app.name_of(line)}"
  } else {
    ""
  }

  ui.label(
    "{"  ".repeat(each.depth)}{arrow} {each.title}{suffix}{carried}",
    style: style,
    width: :fill,
  )

  // This has a label of its own, so that a long title can't push it off the row.
  if each.is_pinned { ui.label(" [pinned]", style: style) }

  if each.kind is :page {
    amounts(muted, year => net_amount(app, at, year))
  } else {
    amounts(style, year => starred_number(app, at, year))
  }
}

fn net_amount(app: App, page: Size, year: Year) -> Text {
  net = app.statement.column(year)[page].exact
  if net == 0 { "nets to 0   " } else { money.exact_text(net) }
}

fn starred_number(app: App, at: Size, year: Year) -> Text {
  cell = app.statement.column(year)[at]
  star = if cell.is_nearest() { " " } else { "*" }
  "{printing.number_text(app.statement.value, at, year)} {star} "
}

fn figure_row(app: App, listed: FigureRow) {
  figure = app.statement.figures.all[listed.figure]
  depth = if listed.line is some(line) { app.headings()[line].depth + 1 } else { 0 }
  mark = if listed.only_if is some(side) { "if {side}: " } else { "" }
  is_picked = app.picked.has(listed.figure)
  style = if is_picked { picked } else if listed.line is none { warning } else { muted }
  bullet = if is_picked { "●" } else { " " }
  ui.label("{"  ".repeat(depth)}{bullet} {mark}{figure.label()}", style: style, width: :fill)

  amounts(style, year => {
    amount = figure.amount(year)
    is_here = app.statement.outline.line_for(figure.account, amount) == listed.line
    if is_here { money.exact_text(amount) } else { "other side   " }
  })
}

fn received_row(app: App, section: Size, line: Size) {
  indent = "  ".repeat(app.headings()[line].depth + 1)
  ui.label("{indent}← {app.name_of(section)}", style: muted, width: :fill)
  amounts(muted, year => money.exact_text(app.statement.balance(section, year)))
}

// These take only the room that they need, and leave the rest for the title.
fn amounts(style: Style, text_for: fn(Year) -> Text) {
  last_year = unicode.pad_start(text_for(:previous), last_column_width)
  ui.label(" {text_for(:current)} {last_year}", style: style)
}

// Says what the selected row has no room for.
pub fn details(app: App) -> Text {
  if not app.picked.is_empty() {
    return "Picked {app.describe(app.picked.keys())}, to move with m or mark with c or d. Esc lets go."
  }

  match app.selected() {
    :heading(at) => heading_details(app, at)
    :figure(listed) => figure_details(app, listed.figure)
    :received(section, line) => "{app.name_of(section)} is carried to {app.name_of(line)}."
    :unplaced_title => "These aren't counted anywhere, and the statement lists them."
  }
}

fn heading_details(app: App, at: Size) -> Text {
  each = app.headings()[at]
  if each.kind is :page { return "A page. Its net amount isn't printed." }

  exact = Year.all.map(year => app.statement.column(year)[at].exact.text().with_commas())
  rest = "with {each.positive_side}s positive. Exactly {exact.join(" and ")}."
  line = carry.line_of(app.headings(), at) else return "A {each.kind}, {rest}"
  "Carried to {app.name_of(line)}, {rest}"
}

fn figure_details(app: App, at: Size) -> Text {
  figure = app.statement.figures.all[at]
  lines =
    app.statement.outline.placement(figure.account) else return "{figure.label()} is unplaced."
  debit = app.name_of(lines.debit)
  if not lines.is_marked() { return "{figure.label()} is under {debit}." }
  "{figure.label()}: {debit} if debit, {app.name_of(lines.credit)} if credit."
}
