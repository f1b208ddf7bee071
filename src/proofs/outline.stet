// Terms and lemmas for the claims in outline.stet.
part of outline

spec fn has_line(headings: [Heading], id: Id) -> Bool {
  any each in headings { each.id == id and each.kind is :line }
}

// Where an account goes depends on which lines there are, and not on their order.
proof fn line_id_follows_rule(outline: Outline, account: Text, side: Side) {
  about outline.line_id(account, side)
  claim outline.line_id(account, side)
    == if outline.rules.get(account) is some(rule)
        and has_line(outline.headings, rule.debit)
        and has_line(outline.headings, rule.credit) {
          if side is :debit { rule.debit } else { rule.credit }
        } else {
          none
        }
}

proof fn same_ids_have_same_lines(a: [Heading], b: [Heading], id: Id) {
  require a.size == b.size
    and every at in 0..a.size { a[at].id == b[at].id and a[at].kind == b[at].kind }
  claim has_line(a, id) == has_line(b, id)
}

proof fn lines_split(headings: [Heading], at: Int, id: Id) {
  require 0 <= at <= headings.size
  claim has_line(headings, id) == (has_line(headings[..at], id) or has_line(headings[at..], id))
}

proof fn lines_join(a: [Heading], b: [Heading], id: Id) {
  claim has_line(a + b, id) == (has_line(a, id) or has_line(b, id))

  lines_split(a + b, a.size, id)
}

proof fn moving_keeps_lines(headings: [Heading], at: Size, end: Size, block: [Heading], to: Int) {
  require at <= end <= headings.size and block.size == end - at
  require every index, each in block {
    each.id == headings[at + index].id and each.kind == headings[at + index].kind
  }

  spec others = headings[..at] + headings[end..]
  claim every id: Id {
    if 0 <= to <= others.size {
      has_line(others[..to] + block + others[to..], id) == has_line(headings, id)
    }
  } by {
    same_ids_have_same_lines(block, headings[at..end], id)
    lines_split(headings, end, id)
    lines_split(headings[..end], at, id)
    lines_join(headings[..at], headings[end..], id)
    lines_split(others, to, id)
    lines_join(others[..to], block, id)
    lines_join(others[..to] + block, others[to..], id)
  }
}

proof fn removal_takes_one_id(before: [Heading], after: [Heading], at: Size) {
  require at < before.size and after.size == before.size - 1
  require every each in before { before.count(other => other.id == each.id) == 1 }
  require every kept, each in after {
    each.id == before[if kept < at { kept } else { kept + 1 }].id
  }

  claim not has_line(after, before[at].id)
}
