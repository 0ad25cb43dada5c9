// A whole fight in two words, one for each fighter.
//
//   bits      48..64                  32..48  16..32  0..16
//   attacker  256 * count + move + 1  frame   energy  distance, with has_hit in bit 15
//   defender  speed                   height  stun    wall + 1
//
// A move or a wall that isn't there is 0, and 2^15 is added to the speed.
import ./fight { Attacker, Defender, Fight }
import ./key_table { TwoWords }
import ./scales { HitCount }

pub data Packed { attacker: u64, defender: u64 }

pub Packed is TwoWords {
  fn words(self) -> (u64, u64) { (@attacker, @defender) }
}

const speed_bias = 1 << 15
const hit_bit = 1 << 15
const count_unit = 1 << 8

pub inline fn pack(fight: Fight) -> Packed {
  Packed {
    attacker: pack_attacker(fight.attacker, fight.count),
    defender: pack_defender(fight.defender),
  }
}

// The words have to come from `pack`.
pub inline fn Packed.unpack(self) -> Fight {
  Fight {
    attacker: unpack_attacker(@attacker),
    defender: unpack_defender(@defender),
    count: field(@attacker, 3) / count_unit,
  }
}

// No two states share their words, so a search can compare the words alone.
pub proof fn nothing_is_lost(fight: Fight) { claim pack(fight).unpack() == fight }

pub fn Packed.hex(self) -> Text { "{@attacker.hex(16)} {@defender.hex(16)}" }

inline fn pack_attacker(attacker: Attacker, count: HitCount) -> u64 {
  low = attacker.distance + if attacker.has_hit { hit_bit } else { 0 }
  join(low, attacker.energy, attacker.frame, count_unit * count + (attacker.move else -1) + 1)
}

inline fn unpack_attacker(word: u64) -> Attacker {
  move_code = field(word, 3) % count_unit
  Attacker {
    distance: field(word, 0) % hit_bit,
    has_hit: field(word, 0) >= hit_bit,
    energy: field(word, 1),
    frame: field(word, 2),
    move: if move_code == 0 { none } else { move_code - 1 },
  }
}

inline fn pack_defender(defender: Defender) -> u64 {
  join((defender.wall else -1) + 1, defender.stun, defender.height, defender.speed + speed_bias)
}

inline fn unpack_defender(word: u64) -> Defender {
  Defender {
    wall: if field(word, 0) == 0 { none } else { field(word, 0) - 1 },
    stun: field(word, 1),
    height: field(word, 2),
    speed: field(word, 3) - speed_bias,
  }
}

type Field = Int where 0 <= it < 1 << 16
type FieldIndex = Int where 0 <= it < 4

inline fn join(a: Field, b: Field, c: Field, d: Field) -> u64 {
  claim field(result, 0) == a
    and field(result, 1) == b
    and field(result, 2) == c
    and field(result, 3) == d

  u64(a) | (u64(b) << 16) | (u64(c) << 32) | (u64(d) << 48)
}

inline fn field(word: u64, index: FieldIndex) -> Field { Int((word >> (16 * index)) & 0xffff) }

test "any fight can be packed and unpacked" (fight: Fight) { expect pack(fight).unpack() == fight }

test "the words are laid out as described" {
  attacker = Attacker { distance: 1, has_hit: true, energy: 2, frame: 3, move: 3 }
  defender = Defender { wall: 4, stun: 6, height: 7, speed: -1 }
  expect pack(Fight { attacker, defender }).hex() == "0004000300028001 7fff000700060005"
  expect pack(Fight { attacker, defender, count: 29 }).hex() == "1d04000300028001 7fff000700060005"
}
