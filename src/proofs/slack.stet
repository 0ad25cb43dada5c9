// Why the slack is right: the verdicts that are kept are true, and so is the replay's own timing.
part of slack

proof fn an_escape_is_final(fighter: Fighter, from: Fight, press: MoveId?, frames: Int) {
  require frames >= 0,
    pass(fighter, from, press, frames) is some(passage) and can_act(passage.fight.defender)
  claim every count: Count {
    if count.n > frames { pass(fighter, from, press, count.n) is none }
  }

  claim every count: Count {
    if pass(fighter, from, press, count.n)?.has_hit == true {
      pass(fighter, from, press, frames)?.has_hit == true
    }
  }

  prove every count: Count {
    carries_on(fighter, from, press, frames + 1, count.n)
      and carries_on(fighter, from, press, count.n, frames)
  } by {
    passing_more(fighter, from, press, frames + 1, count.n)
  }
}

// More frames can't undo an escape or a hit.
spec fn carries_on(fighter: Fighter, from: Fight, press: MoveId?, fewer: Int, more: Int) -> Bool {
  if fewer <= more and pass(fighter, from, press, more) is some(later) {
    pass(fighter, from, press, fewer) is some(earlier) and if earlier.has_hit { later.has_hit }
  }
}

proof fn passing_more(fighter: Fighter, from: Fight, press: MoveId?, fewer: Int, more: Int) {
  claim carries_on(fighter, from, press, fewer, more)

  if more > max(fewer, 0) { passing_more(fighter, from, press, fewer, more - 1) }
}

proof fn lasting_less(fighter: Fighter, beats: [Beat], index: Int, from: Fight, count: Int) {
  decreases max(count, 0)
  claim if lasts(fighter, beats, index, from, count + 1) {
    lasts(fighter, beats, index, from, count)
  }

  if count > 0
      and beats.get(index) is some(beat)
      and beat.next is some(next)
      and pass(fighter, from, beat.move, next.frames) is some(passage) {
    lasting_less(fighter, beats, next.beat, passage.fight, count - 1)
  }
}

// A beat goes right from a state, and ends in `after`, just before the beat `following`.
spec fn is_followed_by(
  fighter: Fighter,
  beats: [Beat],
  index: Int,
  from: Fight,
  following: Int,
  after: Fight,
) -> Bool {
  beats.get(index) is some(beat)
    and goes_right(fighter, beat, from)
    and beat.next is some(next)
    and next.beat == following
    and pass(fighter, from, beat.move, next.frames)?.fight == after
}

// The first place works just if the second does, and lasts at least as long.
spec fn leads_to(
  fighter: Fighter,
  beats: [Beat],
  index: Int,
  from: Fight,
  later: Int,
  to: Fight,
) -> Bool {
  works_from(fighter, beats, index, from) == works_from(fighter, beats, later, to)
    and every count: Count {
      if lasts(fighter, beats, later, to, count.n) { lasts(fighter, beats, index, from, count.n) }
    }
}

proof fn one_beat(fighter: Fighter, beats: [Beat], index: Int, from: Fight) {
  require 0 <= index < beats.size

  spec beat = beats[index]
  claim if not goes_right(fighter, beat, from) { not works_from(fighter, beats, index, from) }
  claim if goes_right(fighter, beat, from) and beat.next is none {
    works_from(fighter, beats, index, from)
  }

  claim if goes_right(fighter, beat, from)
      and beat.next is some(next)
      and pass(fighter, from, beat.move, next.frames) is some(passage) {
    leads_to(fighter, beats, index, from, next.beat, passage.fight)
  }

  prove if works_from(fighter, beats, index, from) {
    lasts(fighter, beats, index, from, Count { n: 1 }.n)
  }

  if goes_right(fighter, beat, from)
      and beat.next is some(next)
      and pass(fighter, from, beat.move, next.frames) is some(passage) {
    a_beat_leads_on(fighter, beats, index, from, next.beat, passage.fight)
  }
}

proof fn a_beat_leads_on(
  fighter: Fighter,
  beats: [Beat],
  index: Int,
  from: Fight,
  following: Int,
  after: Fight,
) {
  require is_followed_by(fighter, beats, index, from, following, after)
  claim leads_to(fighter, beats, index, from, following, after)

  prove every count: Count {
    if lasts(fighter, beats, following, after, count.n) {
      lasts(fighter, beats, index, from, count.n)
    }
  } by {
    lasting_less(fighter, beats, index, from, count.n)
  }
}

proof fn a_return_goes_on_forever(
  fighter: Fighter,
  beats: [Beat],
  index: Int,
  from: Fight,
  following: Int,
  after: Fight,
) {
  require is_followed_by(fighter, beats, index, from, following, after)
  claim if leads_to(fighter, beats, following, after, index, from) {
    works_from(fighter, beats, index, from)
  }

  if leads_to(fighter, beats, following, after, index, from) {
    prove every count: Count { lasts(fighter, beats, index, from, count.n) } by {
      a_return_lasts(fighter, beats, index, from, following, after, count.n)
    }
  }
}

proof fn a_return_lasts(
  fighter: Fighter,
  beats: [Beat],
  index: Int,
  from: Fight,
  following: Int,
  after: Fight,
  count: Int,
) {
  require is_followed_by(fighter, beats, index, from, following, after),
    leads_to(fighter, beats, following, after, index, from)
  claim lasts(fighter, beats, index, from, count)

  if count > 0 {
    a_return_lasts(fighter, beats, index, from, following, after, count - 1)
  }
}

spec fn is_sound(fighter: Fighter, rhythm: Rhythm) -> Bool {
  every index: Int {
    every fight: Fight {
      if rhythm.verdicts.get((index, pack(fight))) is some(verdict) {
        verdict == works_from(fighter, rhythm.beats, index, fight)
      }
    }
  }
}

// The verdicts that are `visited` are only hopes, which stand or fall with the latest place.
spec fn is_sound_so_far(
  fighter: Fighter,
  rhythm: Rhythm,
  visited: [(Int, Packed)],
  latest: Int,
  now: Fight,
) -> Bool {
  every index: Int {
    every fight: Fight {
      if visited.has((index, pack(fight))) {
        rhythm.verdicts.get((index, pack(fight))) == true
          and leads_to(fighter, rhythm.beats, index, fight, latest, now)
      } else if rhythm.verdicts.get((index, pack(fight))) is some(verdict) {
        verdict == works_from(fighter, rhythm.beats, index, fight)
      }
    }
  }
}

proof fn what_works_is_helpless(fighter: Fighter, beats: [Beat], index: Int, from: Fight) {
  claim if works_from(fighter, beats, index, from) { not can_act(from.defender) }

  if works_from(fighter, beats, index, from) and can_act(from.defender) {
    prove lasts(fighter, beats, index, from, Count { n: 1 }.n)
    an_escape_is_final(fighter, from, beats[index].move, 0)
  }
}

// Waiting from frame `first` gives the frames before `end`, with no hit and no escape.
spec fn is_wait(fighter: Fighter, frames: [Frame], first: Int, end: Int) -> Bool {
  0 <= first < end <= frames.size and every n in first..end {
    pass(fighter, frames[first].fight, none, n - first)
      == Passage { fight: frames[n].fight, has_hit: false }
  }
}

spec fn is_replay(fighter: Fighter, frames: [Frame], plays: [Play]) -> Bool {
  is_played(fighter, frames)
    and opens_with_hit(frames)
    and is_inescapable(frames)
    and frames[frames.size - 1].hit is not none
    and are_plays(frames, plays)
}

proof fn helpless_after_a_play(fighter: Fighter, frames: [Frame], plays: [Play], index: Int) {
  require is_replay(fighter, frames, plays), 0 <= index < plays.size
  claim every n in last_needed(plays[index])..frames.size - 1 {
    not can_act(frames[n].fight.defender)
  }

  prove if index + 1 < plays.size {
    tells_of(frames, plays[index + 1], play_end(frames, plays, index + 1))
  }
}

proof fn passing_gives_the_frames(
  fighter: Fighter,
  frames: [Frame],
  press: MoveId?,
  first: Int,
  last: Int,
) {
  require is_played(fighter, frames), 0 <= first <= last < frames.size
  require every n in first + 1..=last {
    frames[n].press == if n == first + 1 { press } else { none }
  }

  require every n in first..last { not can_act(frames[n].fight.defender) }
  claim pass(fighter, frames[first].fight, press, last - first) is some(passage)
    and passage.fight == frames[last].fight
    and passage.has_hit == any n in first + 1..=last { frames[n].hit is not none }

  if last > first {
    passing_gives_the_frames(fighter, frames, press, first, last - 1)
  }
}

proof fn a_play_ends_by_waiting(fighter: Fighter, frames: [Frame], plays: [Play], index: Int) {
  require is_replay(fighter, frames, plays), 0 <= index < plays.size
  claim is_wait(fighter, frames, last_needed(plays[index]), play_end(frames, plays, index))

  helpless_after_a_play(fighter, frames, plays, index)
}

proof fn passing_on(
  fighter: Fighter,
  from: Fight,
  press: MoveId?,
  count: Int,
  middle: Fight,
  more: Int,
) {
  require count >= 1,
    more >= 0,
    pass(fighter, from, press, count) == Passage { fight: middle, has_hit: true }
  claim if pass(fighter, middle, none, more) is some(end) {
    pass(fighter, from, press, count + more) == Passage { fight: end.fight, has_hit: true }
  }

  if more > 0 { passing_on(fighter, from, press, count, middle, more - 1) }
}

spec fn are_beats_of(
  fighter: Fighter,
  frames: [Frame],
  plays: [Play],
  beats: [Beat],
  lap_start: Int?,
) -> Bool {
  is_replay(fighter, frames, plays)
    and are_beats(beats, plays, lap_start, frames.size - 1)
    and if lap_start is some(start) { is_lap(frames, start) }
}

// A beat goes right from the replay's state before it, and ends in the state before the next.
spec fn keeps_time(
  fighter: Fighter,
  frames: [Frame],
  plays: [Play],
  beats: [Beat],
  index: Int,
) -> Bool {
  from = frames[plays[index].input.frame - 1].fight
  goes_right(fighter, beats[index], from)
    and if beats[index].next is some(next) {
      0 < next.beat < plays.size
        and 0 < plays[next.beat].input.frame < frames.size
        and pass(fighter, from, beats[index].move, next.frames)?.fight
          == frames[plays[next.beat].input.frame - 1].fight
    }
}

proof fn each_beat_keeps_time(
  fighter: Fighter,
  frames: [Frame],
  plays: [Play],
  beats: [Beat],
  lap_start: Int?,
  index: Int,
) {
  require are_beats_of(fighter, frames, plays, beats, lap_start), 0 < index < plays.size
  claim 0 < plays[index].input.frame < frames.size
    and keeps_time(fighter, frames, plays, beats, index)

  (play, end, last) = (plays[index], play_end(frames, plays, index), frames.size - 1)
  before = play.input.frame - 1
  prove tells_of(frames, plays[index - 1], play.input.frame) and tells_of(frames, play, end)
  prove is_beat(beats[index], plays, index, lap_start, last)
  helpless_after_a_play(fighter, frames, plays, index - 1)
  passing_gives_the_frames(fighter, frames, play.input.move, before, end - 1)
  if index + 1 < plays.size {
    // The next beat is the next play's, unless this is the last and the lap begins again.
    prove tells_of(frames, plays[index + 1], play_end(frames, plays, index + 1))
  } else if lap_start is some(start) and beats[index].next is some(next) {
    prove next.beat > 0
    resumed = plays[next.beat].input.frame
    prove tells_of(frames, plays[next.beat], play_end(frames, plays, next.beat))
    passing_gives_the_frames(fighter, frames, none, start, resumed - 1)
    passing_on(
      fighter,
      frames[before].fight,
      play.input.move,
      last - before,
      frames[last].fight,
      resumed - 1 - start,
    )
  }
}

proof fn it_lasts_as_played(
  fighter: Fighter,
  frames: [Frame],
  plays: [Play],
  beats: [Beat],
  lap_start: Int?,
  index: Int,
  count: Int,
) {
  require are_beats_of(fighter, frames, plays, beats, lap_start), 0 < index < plays.size
  decreases max(count, 0)
  claim 0 < plays[index].input.frame < frames.size
    and lasts(fighter, beats, index, frames[plays[index].input.frame - 1].fight, count)

  each_beat_keeps_time(fighter, frames, plays, beats, lap_start, index)
  if count > 0 and beats[index].next is some(next) {
    it_lasts_as_played(fighter, frames, plays, beats, lap_start, next.beat, count - 1)
  }
}

proof fn it_works_as_played(
  fighter: Fighter,
  frames: [Frame],
  plays: [Play],
  beats: [Beat],
  lap_start: Int?,
  index: Int,
) {
  require are_beats_of(fighter, frames, plays, beats, lap_start), 0 < index < plays.size
  claim 0 < plays[index].input.frame < frames.size
    and works_from(fighter, beats, index, frames[plays[index].input.frame - 1].fight)

  prove every count: Count {
    lasts(fighter, beats, index, frames[plays[index].input.frame - 1].fight, count.n)
  } by {
    it_lasts_as_played(fighter, frames, plays, beats, lap_start, index, count.n)
  }
}

// No two states share a verdict.
proof fn keys_differ(fight: Fight) {
  claim every other: Fight {
    if pack(other) == pack(fight) { other == fight }
  }

  // Both unpack from the same words.
  prove every other: Fight { pack(other).unpack() == other } by { nothing_is_lost(other) }
}
