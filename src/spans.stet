// Changes whole numbers without spoiling any sum of them.
//
// Each number is the distance between two points, and changes only because those move. So spans
// that are laid end to end always add up to one that covers them all.
part proofs/spans

pub data Span { from: Size, to: Size, number: Int, least: Int, most: Int }

// Where the number of the span at this position should end up.
pub data Goal { span: Size, least: Int, most: Int }

pub spec fn Span.fits(self, point_count: Int) -> Bool {
  @from < point_count and @to < point_count and @least <= @number <= @most
}

// How far each point has moved.
pub spec data Shifts { by_point: List<Int> }

pub spec fn Shifts.of(self, point: Int) -> Int { @by_point.get(point) else 0 }

// Each number has changed by just what its points have moved, and is within the limits that it had.
pub spec fn is_shifted(now: [Span], was: [Span], shifts: Shifts) -> Bool {
  now.size == was.size and every at, span in was {
    now[at].from == span.from
      and now[at].to == span.to
      and now[at].number == span.number + shifts.of(span.to) - shifts.of(span.from)
      and span.least <= now[at].least <= now[at].number <= now[at].most <= span.most
  }
}

// Takes each goal in turn, and comes as near to it as the limits allow. The span's limits are then
// narrowed, so that no later goal can undo that.
pub fn settle(edit spans: List<Span>, point_count: Size, goals: [Goal]) {
  proved require every span in spans { span.fits(point_count) }
  proved require every goal in goals { goal.span < spans.size and goal.least <= goal.most }
  claim never panics
  claim terminates
  claim any shifts: Shifts { is_shifted(spans, old spans, shifts) }

  spec var shifts = Shifts { by_point: [] }
  for goal in goals {
    while moves_toward(spans, point_count, goal) is some(moves) {
      invariant is_shifted(spans, old spans, shifts)
      decreases max(goal.least - spans[goal.span].number, 0)
        + max(spans[goal.span].number - goal.most, 0)

      for edit each in spans { each.number += Int(moves[each.to]) - Int(moves[each.from]) }
      spec shifts = with_moves(shifts, moves)
    }

    edit span = spans[goal.span]
    span.least = max(span.least, min(goal.least, span.number))
    span.most = min(span.most, max(goal.most, span.number))
  }
}

// Says which points to move up by one, to come one nearer to the goal. Returns none if it's met, or
// if the limits allow no nearer.
fn moves_toward(spans: [Span], point_count: Size, goal: Goal) -> List<Bool>? {
  proved require goal.span < spans.size and every span in spans { span.fits(point_count) }
  claim never panics
  claim terminates
  claim if result is some(moves) {
    wanted = spans[goal.span]
    moves.size == point_count
      and moves[wanted.to] != moves[wanted.from]
      and (if moves[wanted.to] { wanted.number < goal.least } else { wanted.number > goal.most })
      and every span in spans {
        span.least <= span.number + Int(moves[span.to]) - Int(moves[span.from]) <= span.most
      }
  }

  span = spans[goal.span]
  (start, anchor) = if span.number < goal.least {
    (span.to, span.from)
  } else if span.number > goal.most {
    (span.from, span.to)
  } else {
    return none
  }

  // These points have to move with `start`, whatever else does. So if they include the span's other
  // end, there's no way to change it.
  moves = reached(dragged_by(spans, point_count), start)
  if moves[anchor] { none } else { moves }
}

// For each point, those that have to move up by one if it does, or a span would pass its limit.
fn dragged_by(spans: [Span], point_count: Size) -> List<List<Size>> {
  proved require every span in spans { span.fits(point_count) }
  claim never panics
  claim result.size == point_count
  claim every points in result {
    every point in points { point < point_count }
  }

  claim every span in spans {
    (span.number > span.least or result[span.from].has(span.to))
      and (span.number < span.most or result[span.to].has(span.from))
  }

  var dragged = List.filled(point_count, List<Size>())
  for span in spans {
    if span.number == span.least { dragged[span.from].push(span.to) }
    if span.number == span.most { dragged[span.to].push(span.from) }
  }

  dragged
}

// Says which points `start` leads to. The graph library's searches may panic, which this mustn't.
fn reached(successors: [List<Size>], start: Size) -> List<Bool> {
  proved require start < successors.size and every points in successors {
    every point in points { point < successors.size }
  }

  claim never panics
  claim terminates
  claim result.size == successors.size and result[start]
  claim every point in 0..successors.size {
    if result[point] { leads_to(successors, result, point) }
  }

  var is_reached = List.filled(successors.size, false), pending: List<Size> = [start]
  is_reached[start] = true
  while pending.pop() is some(point) {
    invariant is_reached.size == successors.size and is_reached[start]
    invariant every each in pending { each < successors.size }
    invariant every each in 0..successors.size {
      if is_reached[each] { pending.has(each) or leads_to(successors, is_reached, each) }
    }

    decreases pending.size + is_reached.count(each => not each)

    spec left = pending.size + is_reached.count(each => not each)
    for done, next in successors[point] {
      invariant is_reached.size == successors.size and is_reached[start]
      invariant every each in pending { each < successors.size }
      invariant pending.size + is_reached.count(each => not each) == left
      invariant every each in successors[point][..done] { is_reached[each] }
      invariant every each in 0..successors.size {
        if is_reached[each] {
          each == point or pending.has(each) or leads_to(successors, is_reached, each)
        }
      }

      if is_reached[next] { continue }
      is_reached[next] = true
      pending.push(next)
    }
  }

  is_reached
}
