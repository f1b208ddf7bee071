// Changes whole numbers without spoiling any sum of them.
//
// Each number is the distance between two points, and changes only because those move. So spans
// that are laid end to end always add up to one that covers them all.

pub data Span { from: Size, to: Size, number: Int, least: Int, most: Int }

// Where the number of the span at this position should end up.
pub data Goal { span: Size, least: Int, most: Int }

// Takes each goal in turn, and comes as near to it as the limits allow. The span's limits are then
// narrowed, so that no later goal can undo that.
pub fn settle(edit spans: List<Span>, point_count: Size, goals: [Goal]) {
  for goal in goals {
    approach(edit spans, point_count, goal)
    edit span = spans[goal.span]
    span.least = max(span.least, min(goal.least, span.number))
    span.most = min(span.most, max(goal.most, span.number))
  }
}

fn approach(edit spans: List<Span>, point_count: Size, goal: Goal) {
  loop {
    span = spans[goal.span]
    (start, anchor) = if span.number < goal.least {
      (span.to, span.from)
    } else if span.number > goal.most {
      (span.from, span.to)
    } else {
      return
    }

    // These points have to move with `start`, whatever else does. So if they include the span's
    // other end, there's no way to change it.
    moves = reached(dragged_by(spans, point_count), start)
    if moves[anchor] { return }
    for edit each in spans { each.number += Int(moves[each.to]) - Int(moves[each.from]) }
  }
}

// For each point, those that have to move up by one if it does, or a span would pass its limit.
fn dragged_by(spans: [Span], point_count: Size) -> List<List<Size>> {
  var dragged = List.filled(point_count, List<Size>())
  for span in spans {
    if span.number == span.least { dragged[span.from].push(span.to) }
    if span.number == span.most { dragged[span.to].push(span.from) }
  }

  dragged
}

// Says which points `start` leads to. The graph library's searches may panic, which this mustn't.
fn reached(successors: [List<Size>], start: Size) -> List<Bool> {
  var is_reached = List.filled(successors.size, false), pending: List<Size> = [start]
  is_reached[start] = true
  while pending.pop() is some(point) {
    for next in successors[point] {
      if is_reached[next] { continue }
      is_reached[next] = true
      pending.push(next)
    }
  }

  is_reached
}
