// Terms and lemmas for the claims in outline.stet.
part of outline

spec fn has_line(headings: [Heading], id: Id) -> Bool {
  any each in headings { each.id == id and each.kind is :line }
}

// Where an account goes depends on which lines there are, and not on their order.
proof fn line_id_follows_rule(outline: Outline, account: Text, side: Side) {
  about outline.line_id(account, side)
  claim outline.line_id(account, side)
    == if outline.rules.get(account) is some(rule)
        and has_line(outline.headings, rule.debit)
        and has_line(outline.headings, rule.credit) {
          if side is :debit { rule.debit } else { rule.credit }
        } else {
          none
        }
}

proof fn moving_keeps_lines(headings: [Heading], at: Size, end: Size, block: [Heading], to: Int) {
  require at <= end <= headings.size and block.size == end - at
  require every index, each in block {
    each.id == headings[at + index].id and each.kind == headings[at + index].kind
  }

  spec others = headings[..at] + headings[end..]
  claim every id: Id {
    if 0 <= to <= others.size {
      has_line(others[..to] + block + others[to..], id) == has_line(headings, id)
    }
  }
}

proof fn moving_keeps_carries(headings: [Heading], at: Size, end: Size, block: [Heading], to: Int) {
  require at <= end <= headings.size and block.size == end - at
  require every index, each in block {
    each.id == headings[at + index].id and each.carried_to == headings[at + index].carried_to
  }

  spec others = headings[..at] + headings[end..]
  claim if 0 <= to <= others.size { same_carries(others[..to] + block + others[to..], headings) }
}

proof fn removal_takes_one_id(before: [Heading], after: [Heading], at: Size) {
  require at < before.size and after.size == before.size - 1
  require every each in before { before.count(other => other.id == each.id) == 1 }
  require every kept, each in after {
    each.id == before[if kept < at { kept } else { kept + 1 }].id
  }

  claim not has_line(after, before[at].id)
}

proof fn removal_keeps_other_lines(before: [Heading], after: [Heading], at: Size) {
  require at < before.size and after.size == before.size - 1
  require every kept, each in after {
    was = before[if kept < at { kept } else { kept + 1 }]
    each.id == was.id and each.kind == was.kind
  }

  claim every id: Id {
    id == before[at].id or has_line(after, id) == has_line(before, id)
  }

  prove every index, was in before {
    if index != at {
      each = after[if index < at { index } else { index - 1 }]
      each.id == was.id and each.kind == was.kind
    }
  }
}

proof fn removal_keeps_other_accounts(before: Outline, after: Outline, at: Size) {
  require at < before.headings.size and identical(before.rules, after.rules)
  require every id: Id {
    has_line(after.headings, id) == (id != before.headings[at].id and has_line(before.headings, id))
  }

  claim every account: Text, side: Side {
    (before.placement(account) is some(was) and (was.debit == at or was.credit == at))
      or after.line_id(account, side) == before.line_id(account, side)
  }
}

proof fn removal_ends_its_carries(before: [Heading], after: [Heading], at: Size) {
  require at < before.size and after.size == before.size - 1
  require every each in before { before.count(other => other.id == each.id) == 1 }
  require every kept, each in after {
    was = before[if kept < at { kept } else { kept + 1 }]
    each.id == was.id
      and each.carried_to == if was.carried_to == before[at].id { none } else { was.carried_to }
  }

  spec gone = before[at].id
  claim every section: Id, line: Id {
    has_carry(after, section, line)
      == (has_carry(before, section, line) and section != gone and line != gone)
  }

  prove every index, was in before {
    if index != at and was.carried_to != gone {
      each = after[if index < at { index } else { index - 1 }]
      each.id == was.id and each.carried_to == was.carried_to
    }
  }
}

proof fn moving_keeps_pins(headings: [Heading], at: Size, end: Size, block: [Heading], to: Int) {
  require at <= end <= headings.size and block.size == end - at
  require every index, each in block {
    each.id == headings[at + index].id and each.is_pinned == headings[at + index].is_pinned
  }

  spec others = headings[..at] + headings[end..]
  claim if 0 <= to <= others.size { same_pins(others[..to] + block + others[to..], headings) }
}

proof fn removal_takes_its_pin(before: [Heading], after: [Heading], at: Size) {
  require at < before.size and after.size == before.size - 1
  require every each in before { before.count(other => other.id == each.id) == 1 }
  require every kept, each in after {
    was = before[if kept < at { kept } else { kept + 1 }]
    each.id == was.id and each.is_pinned == was.is_pinned
  }

  claim every id: Id {
    has_pin(after, id) == (has_pin(before, id) and id != before[at].id)
  }

  prove every index, was in before {
    if index != at {
      each = after[if index < at { index } else { index - 1 }]
      each.id == was.id and each.is_pinned == was.is_pinned
    }
  }
}
