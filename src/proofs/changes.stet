// Terms and lemmas for the claims in changes.stet.
part of changes

spec fn lists_restated(
  entries: [Restated],
  figures: [Figure],
  before: Figures,
  now: Figures,
  year: Year,
) -> Bool {
  every figure in figures {
    if is_restated(before, now, figure.account, year) {
      any entry in entries { entry.figure.account == figure.account }
    }
  }
}

proof fn amounts_are_found(file: Figures, year: Year) {
  claim every figure in file.all { amount_in(file, figure.account, year) == figure.amount(year) }
}
