// The terms and lemmas behind the tally's claims.
part of tally

spec fn Length.added(self, weight: Integer, parts: Amount) -> Int {
  weight.value() * @divisor.value() + parts.value() * @units.value()
}

spec fn is_length_to_fill(
  limit: Length?,
  account: Account,
  first_call: Amount,
  scale: Int,
) -> Bool {
  quantity = account.order.quantity else return limit is none
  length = limit else return first_call.value() == 0
  length.units.value() == quantity * 10_000 * scale - account.whole.value() * account.order.yield
    and length.divisor.value() == first_call.value() * account.order.yield
}

spec fn is_no_longer(first: Length, second: Length) -> Bool {
  first.units.value() * second.divisor.value() <= second.units.value() * first.divisor.value()
}

proof fn no_longer_is_transitive(first: Length, second: Length, third: Length) {
  claim if is_no_longer(first, second) and is_no_longer(second, third) {
    is_no_longer(first, third)
  }
}

// A stage that's no longer than it takes to fill an order doesn't overfill it, and one that's just
// as long fills it exactly.
proof fn stops_at_quantity(
  before: Account,
  after: Account,
  length: Length,
  limit: Length?,
  first_call: Amount,
  scale: Int,
) {
  require is_within_quantity(before, scale), is_length_to_fill(limit, before, first_call, scale)
  require if limit is some(longest) { is_no_longer(length, longest) }
  require after.order == before.order, after.whole.value() == length.added(before.whole, first_call)
  claim is_within_quantity(after, scale * length.divisor.value())
  claim if limit == length {
    first_call.value() > 0 and has_quantity(after, scale * length.divisor.value())
  }
}

proof fn adds_share(
  weight: Integer,
  later_weight: Integer,
  parts: Amount,
  all_parts: Int,
  length: Length,
  tally: Tally,
  later: Tally,
) {
  require later.scale.value() == tally.scale.value() * length.divisor.value()
  require later.to_come.value()
    == tally.to_come.value() * length.divisor.value() - all_parts * length.units.value()
  require later_weight.value() == length.added(weight, parts)
  claim grew_by_share(weight, later_weight, parts.value(), all_parts, tally, later)
}
