// Terms and lemmas for the claims in outline.stet.
part of outline

spec fn has_line(headings: [Heading], id: Id) -> Bool {
  any each in headings { each.id == id and each.kind is :line }
}

// Where an account goes depends on which lines there are, and not on their order.
proof fn line_id_follows_rule(outline: Outline, account: Text, side: Side) {
  about outline.line_id(account, side)
  claim outline.line_id(account, side)
    == if outline.rules.get(account) is some(rule)
        and has_line(outline.headings, rule.debit)
        and has_line(outline.headings, rule.credit) {
          if side is :debit { rule.debit } else { rule.credit }
        } else {
          none
        }
}

proof fn moving_keeps_lines(headings: [Heading], at: Size, end: Size, block: [Heading], to: Int) {
  require at <= end <= headings.size and block.size == end - at
  require every index, each in block {
    each.id == headings[at + index].id and each.kind == headings[at + index].kind
  }

  spec others = headings[..at] + headings[end..]
  claim every id: Id {
    if 0 <= to <= others.size {
      has_line(others[..to] + block + others[to..], id) == has_line(headings, id)
    }
  }
}

proof fn removal_takes_one_id(before: [Heading], after: [Heading], at: Size) {
  require at < before.size and after.size == before.size - 1
  require every each in before { before.count(other => other.id == each.id) == 1 }
  require every kept, each in after {
    each.id == before[if kept < at { kept } else { kept + 1 }].id
  }

  claim not has_line(after, before[at].id)
}
