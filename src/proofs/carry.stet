// Terms and lemmas for the claims in carry.stet.
part of carry

spec fn stays_inside(above: [Size?]) -> Bool {
  every next in above {
    if next is some(at) { at < above.size }
  }
}

// The steps from `at` to the top, if they're fewer than `limit`.
spec fn steps_up(above: [Size?], at: Size, limit: Int) -> Int? {
  claim if result is some(steps) { 0 <= steps < limit }
  decreases limit

  if limit <= 0 or at >= above.size { return none }
  next = above[at] else return 0
  (try steps_up(above, next, limit - 1)) + 1
}

proof fn higher_limit(above: [Size?], at: Size, limit: Int) {
  claim if steps_up(above, at, limit - 1) is some(steps) { steps_up(above, at, limit) == steps }
  decreases limit

  if limit > 0 and at < above.size and above[at] is some(next) {
    higher_limit(above, next, limit - 1)
  }
}

// With no carries, each step is to an earlier heading.
proof fn steps_fit(above: [Size?], at: Size, limit: Int) {
  require at < above.size and at < limit
  claim if every from, next in above {
    if next is some(to) { to < from }
  } {
    steps_up(above, at, limit) is not none
  }

  decreases at

  if above[at] is some(next) and next < at { steps_fit(above, next, limit - 1) }
}

proof fn steps_are_levels(above: [Size?], found: [Size]) {
  require found.size == above.size and stays_inside(above)
  require every at, level in found { steps_up(above, at, above.size) == level }
  claim every at, level in found {
    level == if above[at] is some(next) { found[next] + 1 } else { 0 }
  } by {
    if above[at] is some(next) { higher_limit(above, next, above.size) }
  }
}
