// How a combo's hits weaken as it goes on.
import ./fighter { Strike }

pub const max_scale_size = 30

pub type Percent = Int where 0 <= it <= 100

// What a combo's hits have built up. It says which of each scale's numbers the next hit uses.
pub type HitCount = Int where 0 <= it < max_scale_size

// How much one hit raises the count.
pub type CountRise = Int where 0 <= it <= max_scale_size

// A percentage for each count from 0. The last is also for all higher counts.
pub type Scale = List<Percent> where 1 <= it.size <= max_scale_size

pub data Scales { score: Scale = [100], stun: Scale = [100], lift: Scale = [100] }

// Returns what a strike does if it hits when the count is `count`.
pub inline fn Scales.weaken(self, strike: Strike, count: HitCount) -> Strike {
  // No scale makes a hit stronger, or takes its score below its floor. With none, a hit is as
  // written.
  claim result.score <= strike.score and result.stun <= strike.stun and result.lift <= strike.lift
  claim result.score >= strike.score * strike.floor / 100
  claim if self == (Scales {}) { result == strike }

  Strike {
    ..strike,
    score: strike.score * max(percent_at(@score, count), strike.floor) / 100,
    stun: strike.stun * percent_at(@stun, count) / 100,
    lift: strike.lift * percent_at(@lift, count) / 100,
  }
}

inline fn percent_at(scale: Scale, count: HitCount) -> Percent { scale[min(count, scale.size - 1)] }

// The count stops at the end of the longest scale, so that a loop can return to it.
pub inline fn Scales.count_after(self, strike: Strike, count: HitCount) -> HitCount {
  claim if self == (Scales {}) { result == 0 }

  min(count + strike.counts, max(@score.size, max(@stun.size, @lift.size)) - 1)
}
