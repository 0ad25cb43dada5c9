// Visits the place of each bit that's set, lowest first.
pub inline fn each_bit(bits: u64, visit: fn(Int)) {
  var remaining = bits
  while remaining != 0 {
    visit(remaining.trailing_zeros())
    remaining &= remaining - 1
  }
}

test "each_bit visits just the bits that are set" (bits: u64) {
  var places = List<Int>()
  each_bit(bits, place => places.push(place))
  expect places == List.filled_by(64, place => place).filter(place => (bits >> place) & 1 == 1)
}
