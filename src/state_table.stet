// Numbers packed states in the order that they're first seen.
//
// It's a hash table with open addressing. A slot has the top 32 bits of a state's hash, and below
// them its number plus 1, so a probe seldom reads a state that it doesn't want. The hash's top bits
// also choose the slot, so growing reads no states, and writes nearly in order.
import ./packed { Packed }

const empty: u64 = 0
const number_mask: u64 = 0xffff_ffff

// At most half of the slots are in use, so it holds up to 2^31 states.
type SlotBits = Int where 4 <= it <= 32

pub type StateTable { slots: List<u64>, slot_bits: SlotBits, pub readonly states: List<Packed> }

pub fn StateTable.new() -> StateTable {
  StateTable { slots: List.filled(16, empty), slot_bits: 4, states: [] }
}

// Gives a state a number that `number_of` will never return.
pub fn StateTable.add_hidden(edit self, state: Packed) { @states.push(state) }

// Says that a state will be looked up soon.
pub inline fn StateTable.prefetch(self, state: Packed) {
  @slots.prefetch(home(tag_of(state), @slot_bits))
}

pub fn StateTable.find(self, state: Packed) -> u32? { @probe(state).1 }

// Returns a state's number, and gives it the next one if it's new.
pub inline fn StateTable.number_of(edit self, state: Packed) -> u32 {
  (at, known) = @probe(state)
  if known is some(number) { return number }
  @states.push(state)
  @slots[at] = tag_of(state) | u64(@states.size)
  if @states.size > @slots.size / 2 { @grow() }
  u32(@states.size - 1)
}

// Returns a state's slot and number, or the empty slot where it belongs.
inline fn StateTable.probe(self, state: Packed) -> (Int, u32?) {
  tag = tag_of(state)
  var at = home(tag, @slot_bits)
  while @slots[at] != empty {
    if @slots[at] & ~number_mask == tag {
      number = Int(@slots[at] & number_mask) - 1
      if @states[number] == state { return (at, u32(number)) }
    }

    at = (at + 1) & (@slots.size - 1)
  }

  (at, none)
}

fn StateTable.grow(edit self) {
  @slot_bits += 1
  var larger = List.filled(2 * @slots.size, empty)
  for slot in @slots {
    if slot == empty { continue }
    var at = home(slot, @slot_bits)
    while larger[at] != empty { at = (at + 1) & (larger.size - 1) }
    larger[at] = slot
  }

  @slots = larger
}

inline fn home(tag: u64, slot_bits: SlotBits) -> Int { Int(tag >> (64 - slot_bits)) }

inline fn tag_of(state: Packed) -> u64 { mix(mix(state.attacker) ^ state.defender) & ~number_mask }

// The factor is 2^64 over the golden ratio.
inline fn mix(word: u64) -> u64 {
  factor = u64(0x9e37_79b9_7f4a_7c15)
  (word *% factor) ^ word.mul_high(factor)
}
