// Draws the outline's rows. Headings are in thousands, as they'll be printed, and figures are
// exact.
import extra/term_ui as ui
import extra/tui { Style }
import ./app { App }
import ./figures { Year }
import ./money
import ./printing
import ./rounding
import ./rows { FigureRow, Row }

const plain = Style {}
const muted = Style { dim: true }
const picked = Style { color: :magenta, bold: true }
const warning = Style { color: :yellow }

// This has room for hundreds of billions.
const amount_width = 22

pub fn column_titles(app: App) {
  style = Style { bold: true, underline: true }
  ui.row(style: style, () => {
    ui.label("Headings in thousands", style: style, width: :fill)
    for year in Year.all {
      amount_cell("{app.statement.figures.year_name(year)}   ", style)
    }

    ui.label("", width: :fixed(1))
  })
}

pub fn row(app: App, listed: Row) {
  ui.row(() => match listed {
    :heading(at) => heading_row(app, at)
    :figure(figure) => figure_row(app, figure)
    :unplaced_title => {
      ui.label("Unplaced figures ({app.listing.unplaced_count})", style: Style {
        ..warning,
        bold: true,
      })
    }
  })
}

fn heading_row(app: App, at: Size) {
  each = app.headings()[at]
  arrow = if app.folds.is_open(each) { "▾" } else { "▸" }
  (suffix, style) = match each.kind {
    :page => ("", Style { color: :cyan, bold: true })
    :subtotal => ("", Style { bold: true })
    :note => (" [note {printing.note_number(app.headings(), at)}]", Style { color: :green })
    :line => (" ({app.listing.figure_counts[at]})", plain)
  }

  ui.label("{"  ".repeat(each.depth)}{arrow} {each.title}{suffix}", style: style, width: :fill)

  for year in Year.all {
    cell = app.statement.column(year)[at]
    if each.kind is :page {
      amount_cell(
        if cell.exact == 0 { "nets to 0   " } else { money.exact_text(cell.exact) },
        muted,
      )
    } else {
      flag = if cell.rounded == rounding.nearest(cell.exact) { " " } else { "*" }
      amount_cell("{printing.number_text(app.statement.value, at, year)} {flag} ", style)
    }
  }
}

fn figure_row(app: App, listed: FigureRow) {
  figure = app.statement.figures.all[listed.figure]
  depth = if listed.line is some(line) { app.headings()[line].depth + 1 } else { 0 }
  mark = if listed.only_if is some(side) { "if {side}: " } else { "" }
  is_picked = app.picked.has(listed.figure)
  style = if is_picked { picked } else if listed.line is none { warning } else { muted }
  bullet = if is_picked { "●" } else { " " }
  ui.label("{"  ".repeat(depth)}{bullet} {mark}{figure.label()}", style: style, width: :fill)

  for year in Year.all {
    amount = figure.amount(year)
    is_here = app.statement.outline.line_for(figure.account, amount) == listed.line
    amount_cell(if is_here { money.exact_text(amount) } else { "other side   " }, style)
  }
}

fn amount_cell(text: Str, style: Style) {
  ui.label(text, style: style, align: :right, width: :fixed(amount_width))
}

// Says what the selected row has no room for.
pub fn details(app: App) -> Text {
  if not app.picked.is_empty() {
    return "Picked {app.describe(app.picked.keys())}, to move with m or mark with c or d. Esc lets go."
  }

  match app.selected() {
    :heading(at) => heading_details(app, at)
    :figure(listed) => figure_details(app, listed.figure)
    :unplaced_title => "These aren't counted anywhere, and the statement lists them."
  }
}

fn heading_details(app: App, at: Size) -> Text {
  each = app.headings()[at]
  if each.kind is :page { return "A page. Its net amount isn't printed." }

  exact = Year.all.map(year => app.statement.column(year)[at].exact.text().with_commas())
  "A {each.kind}, with {each.positive_side}s positive. Exactly {exact.join(" and ")}."
}

fn figure_details(app: App, at: Size) -> Text {
  figure = app.statement.figures.all[at]
  lines =
    app.statement.outline.placement(figure.account) else return "{figure.label()} is unplaced."
  debit = app.headings()[lines.debit].title
  if not lines.is_marked() { return "{figure.label()} is under {debit}." }
  "{figure.label()}: {debit} if debit, {app.headings()[lines.credit].title} if credit."
}
