// The grouping rules: the headings, their carries, and the line that each account goes under.
// Nothing here knows about years, so the rules can't differ between them.
import clock { random_id }
import json { Json }
import ./carry
import ./heading { Heading, Id, Kind, Refusal, depth_after, end_of, has_unique_ids }
import ./money { Money, Side }

part proofs/outline

// The lines for an account's debit and credit balances, which are the same unless it's marked.
data Rule { debit: Id, credit: Id }

// A rule's lines, by their positions among the headings.
pub data Placement { debit: Size, credit: Size }

pub fn Placement.is_marked(self) -> Bool { @debit != @credit }

pub fn Placement.line(self, side: Side) -> Size {
  match side {
    :debit => @debit
    :credit => @credit
  }
}

// `next_id` is above every id. Earlier versions count their ids up from it, and need it in the
// file.
pub type Outline { pub readonly headings: List<Heading>, rules: Map<Text, Rule>, next_id: Id }
  claim @headings.size > 0, "there are no pages"
  claim every at, each in @headings {
    (each.kind is :page) == (each.depth == 0)
      and (each.depth == 0 or (at > 0 and each.depth <= depth_after(@headings[at - 1])))
  },
    "the headings aren't nested properly"
  claim every at in 1..@headings.size {
    if @headings[at].depth > 1 {
      @headings[at].positive_side == @headings[at - 1].positive_side
    }
  },
    "a heading is signed differently from its section"
  claim has_unique_ids(@headings), "two headings have the same id"
  claim every each in @headings { each.id < @next_id }, "a heading's id is past next_id"
  claim carry.only_from_sections(@headings), "a heading that isn't a section is carried"
  claim carry.only_to_lines(@headings), "a section is carried to something that isn't a line"
  claim not carry.has_loop(@headings), "a section is carried into itself"

  // A change to the headings leaves each account on its lines, or unplaced if it was. The methods
  // that are left out have claims of their own.
  claim every pub method except [place, unplace, remove] { same_lines(old self, self) }

  // A carry follows its section and its line through every other edit.
  claim every pub method except [carry, remove] { same_carries((old self).headings, @headings) }

  // So does a pin follow its heading.
  claim every pub method except [toggle_pin, remove] { same_pins((old self).headings, @headings) }

pub Outline is Json { is_saved = true }

pub fn Outline.to_json(self) -> Text { json.pretty(json.encode(self)) + "\n" }

// Why a saved outline can't be used.
pub data Invalid { reason: Text }

// Decoding tests the claims above, and this tests the one other rule. A page prints no number, so
// it can't be pinned, and `toggle_pin` would refuse to unpin it. That isn't one of the claims, as
// they're part of the format that saved/ records, and adding to them counts as changing it.
pub fn Outline.from_json(saved: [u8]) -> Outline {
  outline = json.decode_saved<Outline>(saved) catch e { fail Invalid { reason: "{e}" } }
  if outline.headings.any(each => each.kind is :page and each.is_pinned) {
    fail Invalid { reason: "a page is pinned" }
  }

  outline
}

// The line that counts this side of the account, by its id, which lasts when its position changes.
pub spec fn Outline.line_id(self, account: Str, side: Side) -> Id? {
  @headings[(try @placement(account)).line(side)].id
}

pub spec fn same_lines(a: Outline, b: Outline) -> Bool {
  every account: Text, side: Side { a.line_id(account, side) == b.line_id(account, side) }
}

pub spec fn has_carry(headings: [Heading], section: Id, line: Id) -> Bool {
  any each in headings { each.id == section and each.carried_to == line }
}

pub spec fn same_carries(a: [Heading], b: [Heading]) -> Bool {
  every section: Id, line: Id { has_carry(a, section, line) == has_carry(b, section, line) }
}

pub spec fn has_pin(headings: [Heading], id: Id) -> Bool {
  any each in headings { each.id == id and each.is_pinned }
}

pub spec fn same_pins(a: [Heading], b: [Heading]) -> Bool {
  every id: Id { has_pin(a, id) == has_pin(b, id) }
}

pub fn Outline.new() -> Outline {
  headings: List<Heading> = [
    Heading { id: 1, kind: :page, title: "Income statement", depth: 0 },
    Heading { id: 2, kind: :page, title: "Balance sheet", depth: 0 },
  ]
  Outline { headings, rules: Map(), next_id: 3 }
}

// Returns none if the account is unplaced, as it is once either of its lines has been removed.
pub fn Outline.placement(self, account: Str) -> Placement? {
  claim if result is some(found) { @is_line(found.debit) and @is_line(found.credit) }

  rule = try @rules.get(account)
  Placement { debit: try @find_line(rule.debit), credit: try @find_line(rule.credit) }
}

// Returns the position of the line that counts this balance of the account.
pub fn Outline.line_for(self, account: Str, amount: Money) -> Size? {
  claim (result is none) == (@placement(account) is none)
  claim if @placement(account) is some(lines) {
    result == if amount < 0 { lines.credit } else { lines.debit }
  }

  (try @placement(account)).line(money.side_of(amount))
}

pub fn Outline.is_line(self, at: Size) -> Bool {
  at < @headings.size and @headings[at].kind is :line
}

fn Outline.find_line(self, id: Id) -> Size? {
  @headings.find_where(each => each.id == id and each.kind is :line)
}

pub fn Outline.place(edit self, account: Str, lines: Placement) {
  require @is_line(lines.debit) and @is_line(lines.credit)

  // The account is then counted under just these lines, and no other account moves.
  claim @placement(account) == lines and @headings == old @headings
  claim every other: Text {
    if other != account { @placement(other) == (old self).placement(other) }
  }

  @rules[account] = Rule { debit: @headings[lines.debit].id, credit: @headings[lines.credit].id }
}

pub fn Outline.unplace(edit self, account: Str) {
  claim @placement(account) is none and @headings == old @headings
  claim every other: Text {
    if other != account { @placement(other) == (old self).placement(other) }
  }

  _ = @rules.swap_remove(account)
}

// Adds a heading after the line at `near`, or as the last part of any other heading there. A page
// goes after the page that `near` is on. Returns the new heading's position.
pub fn Outline.add(edit self, near: Size, kind: Kind, title: Str) -> Size {
  require near < @headings.size

  var headings = copy @headings
  anchor = if kind is :page { @ancestor_at_depth(near, 0) } else { near }
  at = end_of(headings, anchor)
  depth = if kind is :page { 0 } else { depth_after(headings[anchor]) }
  id = @draw_id()
  headings.insert(at, Heading { id, kind, title, depth })

  // A rule may already name this id, as it may any that isn't a line's.
  @rules.retain((_, rule) => rule.debit != id and rule.credit != id)
  @next_id = max(@next_id, id + 1)
  @replace_headings(headings)
  at
}

// Other programs that read JSON may round a number that's any larger.
const id_limit = 1 << 53

// A copy of the outline can't know which ids other copies have given out, so they're random.
fn Outline.draw_id(self) -> Id {
  claim every each in @headings { each.id != result }

  loop {
    id = Id(random_id(id_limit))
    if @headings.all(each => each.id != id) { return id }
  }
}

// Turns the signs of the whole section that this heading is in.
pub fn Outline.flip_signs(edit self, at: Size) {
  require at < @headings.size

  if @headings[at].kind is :page { fail Refusal.page_signs }
  var headings = copy @headings
  edit section = headings[@ancestor_at_depth(at, 1)]
  section.positive_side = if section.positive_side is :debit { :credit } else { :debit }
  @replace_headings(headings)
}

pub fn Outline.rename(edit self, at: Size, title: Str) {
  require at < @headings.size

  var headings = copy @headings
  headings[at].title = title
  @replace_headings(headings)
}

pub fn Outline.toggle_note(edit self, at: Size) {
  require at < @headings.size

  var headings = copy @headings
  headings[at].kind = match headings[at].kind {
    :subtotal => :note
    :note => :subtotal
    :page | :line => fail Refusal.not_a_group
  }

  @replace_headings(headings)
}

pub fn Outline.toggle_pin(edit self, at: Size) {
  require at < @headings.size
  claim if fails { identical(self, old self) }
  claim @headings.size == (old @headings).size and every other, each in @headings {
    was = (old @headings)[other]
    each.id == was.id and (each.is_pinned != was.is_pinned) == (succeeds and other == at)
  }

  if @headings[at].kind is :page { fail Refusal.no_number }
  var headings = copy @headings
  headings[at].is_pinned = not headings[at].is_pinned
  @replace_headings(headings)
}

// Carries a section to a line, or ends its carry if that's none.
pub fn Outline.carry(edit self, at: Size, line: Size?) {
  require at < @headings.size
  require if line is some(to) { @is_line(to) }
  claim if fails { identical(self, old self) }
  claim if succeeds { carry.line_of(@headings, at) == line }
  claim @headings.size == (old @headings).size and every other, each in @headings {
    each.id == (old @headings)[other].id
      and (other == at or each.carried_to == (old @headings)[other].carried_to)
  }

  if @headings[at].depth != 1 { fail Refusal.not_a_section }
  var headings = copy @headings
  headings[at].carried_to = line.map(to => @headings[to].id)
  @replace_headings(headings)
}

// The headings beneath it take its place. If it's a line, its accounts become unplaced. Any carry
// from it or to it ends.
pub fn Outline.remove(edit self, at: Size) {
  require at < @headings.size
  claim if fails { identical(self, old self) }
  claim if succeeds {
    every account: Text {
      if (old self).placement(account) is some(was) and (was.debit == at or was.credit == at) {
        @placement(account) is none
      } else {
        every side: Side { @line_id(account, side) == (old self).line_id(account, side) }
      }
    }
  }

  claim if succeeds {
    every section: Id, line: Id {
      has_carry(@headings, section, line)
        == (has_carry(old @headings, section, line)
          and section != (old @headings)[at].id
          and line != (old @headings)[at].id)
    }
  }

  claim if succeeds {
    every id: Id {
      has_pin(@headings, id) == (has_pin(old @headings, id) and id != (old @headings)[at].id)
    }
  }

  var headings = copy @headings
  for part in at + 1..end_of(headings, at) { headings[part].depth -= 1 }
  _ = headings.remove(at)
  carry.end_all_to(edit headings, @headings[at].id)
  proof removal_takes_one_id(@headings, headings, at)
  proof removal_keeps_other_lines(@headings, headings, at)
  proof removal_ends_its_carries(@headings, headings, at)
  proof removal_takes_its_pin(@headings, headings, at)
  @replace_headings(headings)
  proof removal_keeps_other_accounts(old self, self, at)
}

pub type Step = up | down | inward | outward

// Moves a heading, with all that's beneath it, and returns its new position.
pub fn Outline.shift(edit self, at: Size, step: Step) -> Size {
  require at < @headings.size

  depth = @headings[at].depth
  match step {
    :up => {
      above = heading.previous_sibling(@headings, at) else fail Refusal.no_neighbor
      @move_before(at, above, depth)
    }
    :down => {
      below = heading.next_sibling(@headings, at) else fail Refusal.no_neighbor
      @move_before(at, end_of(@headings, below), depth)
    }
    :inward =>
      @move_under(at, heading.previous_sibling(@headings, at) else fail Refusal.no_neighbor)
    :outward => {
      parent = heading.parent_of(@headings, at) else fail Refusal.no_neighbor
      @move_before(at, end_of(@headings, parent), @headings[parent].depth)
    }
  }
}

// Makes a heading the last part of `parent`, and returns its new position.
pub fn Outline.move_under(edit self, at: Size, parent: Size) -> Size {
  require at < @headings.size and parent < @headings.size

  if at <= parent < end_of(@headings, at) { fail Refusal.under_itself }
  @move_before(at, end_of(@headings, parent), @headings[parent].depth + 1)
}

fn Outline.move_before(edit self, at: Size, before: Size, depth: Size) -> Size {
  claim same_lines(old self, self) and same_carries(old @headings, @headings)
  claim same_pins(old @headings, @headings)

  end = end_of(@headings, at)
  block = @headings[at..end].map(each => Heading {
    ..each,
    depth: each.depth - @headings[at].depth + depth,
  })

  others = @headings[..at] + @headings[end..]
  new_at = if before <= at { before } else { before - block.size }
  proof moving_keeps_lines(@headings, at, end, block, new_at)
  proof moving_keeps_carries(@headings, at, end, block, new_at)
  proof moving_keeps_pins(@headings, at, end, block, new_at)
  @replace_headings(others[..new_at] + block + others[new_at..])
  new_at
}

fn Outline.ancestor_at_depth(self, at: Size, depth: Size) -> Size {
  @headings[..at + 1].find_last_where(each => each.depth == depth)
    else panic("a heading has an ancestor at every lesser depth")
}

// Every change to the headings goes through here, so one that's refused changes nothing.
fn Outline.replace_headings(edit self, take headings: List<Heading>) {
  claim if fails { identical(self, old self) }
  claim identical(@rules, old @rules)
  claim if succeeds {
    every id: Id { has_line(@headings, id) == has_line(old headings, id) }
  }

  claim if succeeds {
    same_carries(@headings, old headings) and same_pins(@headings, old headings)
  }

  heading.follow_sections(edit headings)
  if heading.shape_refusal(headings) is some(refusal) { fail refusal }
  if not carry.only_from_sections(headings) { fail Refusal.carried_inside }
  if carry.has_loop(headings) { fail Refusal.carry_loop }
  if not carry.only_to_lines(headings) { panic("a carry ends when its line is removed") }
  if not has_unique_ids(headings) or headings.any(each => each.id >= @next_id) {
    panic("an edit never repeats or invents an id")
  }

  @headings = headings
}
