// Numbers keys in the order that they're first seen.
//
// It's a hash table with open addressing. A slot has the top 32 bits of a key's hash, and below
// them its number plus 1, so a probe seldom reads a key that it doesn't want. The hash's top bits
// also choose the slot, so growing reads no keys, and writes nearly in order.

// A key is hashed by two words, which keys that differ shouldn't share.
pub trait TwoWords: Plain + Equal { words(self) -> (u64, u64) }

const empty: u64 = 0
const number_mask: u64 = 0xffff_ffff

// At most half of the slots are in use, so it holds up to 2^31 keys.
type SlotBits = Int where 4 <= it <= 32

pub type KeyTable<K> { slots: List<u64>, slot_bits: SlotBits, pub readonly keys: List<K> }

pub fn KeyTable.new<K: TwoWords>() -> KeyTable<K> {
  KeyTable { slots: List.filled(16, empty), slot_bits: 4, keys: [] }
}

// Gives a key a number that `number_of` will never return.
pub fn KeyTable.add_hidden<K: TwoWords>(edit self, key: K) { @keys.push(key) }

// Says that a key will be looked up soon.
pub inline fn KeyTable.prefetch<K: TwoWords>(self, key: K) {
  @slots.prefetch(home(tag_of(key), @slot_bits))
}

pub fn KeyTable.find<K: TwoWords>(self, key: K) -> u32? { @probe(key).1 }

// Returns a key's number, and gives it the next one if it's new.
pub inline fn KeyTable.number_of<K: TwoWords>(edit self, key: K) -> u32 {
  (at, known) = @probe(key)
  if known is some(number) { return number }
  @keys.push(key)
  @slots[at] = tag_of(key) | u64(@keys.size)
  if @keys.size > @slots.size / 2 { @grow() }
  u32(@keys.size - 1)
}

// Returns a key's slot and number, or the empty slot where it belongs.
inline fn KeyTable.probe<K: TwoWords>(self, key: K) -> (Int, u32?) {
  tag = tag_of(key)
  var at = home(tag, @slot_bits)
  while @slots[at] != empty {
    if @slots[at] & ~number_mask == tag {
      number = Int(@slots[at] & number_mask) - 1
      if @keys[number] == key { return (at, u32(number)) }
    }

    at = (at + 1) & (@slots.size - 1)
  }

  (at, none)
}

fn KeyTable.grow<K: TwoWords>(edit self) {
  @slot_bits += 1
  var larger = List.filled(2 * @slots.size, empty)
  for slot in @slots {
    if slot == empty { continue }
    var at = home(slot, @slot_bits)
    while larger[at] != empty { at = (at + 1) & (larger.size - 1) }
    larger[at] = slot
  }

  @slots = larger
}

inline fn home(tag: u64, slot_bits: SlotBits) -> Int { Int(tag >> (64 - slot_bits)) }

inline fn tag_of<K: TwoWords>(key: K) -> u64 {
  (first, second) = key.words()
  mix(mix(first) ^ second) & ~number_mask
}

// The factor is 2^64 over the golden ratio.
inline fn mix(word: u64) -> u64 {
  factor = u64(0x9e37_79b9_7f4a_7c15)
  (word *% factor) ^ word.mul_high(factor)
}
