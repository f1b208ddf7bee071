// Terms and lemmas for the claims in spans.stet.
part of spans

spec fn leads_to(successors: [List<Size>], is_reached: [Bool], point: Size) -> Bool {
  point < successors.size and every next in successors[point] { is_reached.get(next) == true }
}

spec fn with_moves(shifts: Shifts, moves: [Bool]) -> Shifts {
  claim every point in 0..moves.size { result.of(point) == shifts.of(point) + Int(moves[point]) }

  Shifts { by_point: range_list(0, moves.size).map(point => shifts.of(point) + Int(moves[point])) }
}
