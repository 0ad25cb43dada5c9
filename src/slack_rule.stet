// What it means for an input to work on a frame, in the terms that `measure` claims it.
part of slack

// Where some frames end, and whether anything hit in them.
type Passage { fight: Fight, has_hit: Bool }

// Plays `count` frames, with `press` on the first. It's none if the defender gets to act.
spec fn pass(fighter: Fighter, from: Fight, press: MoveId?, count: Int) -> Passage? {
  if count <= 0 { return Passage { fight: from, has_hit: false } }
  before = try pass(fighter, from, press, count - 1)
  if can_act(before.fight.defender) { return none }
  outcome = try outcome_of(fighter, before.fight, if count == 1 { press } else { none })
  Passage { fight: outcome.fight, has_hit: before.has_hit or outcome.hit is not none }
}

// The game accepts the input, it hits just if it should, and the defender can't act meanwhile.
spec fn goes_right(fighter: Fighter, beat: Beat, from: Fight) -> Bool {
  may_press(fighter, from.attacker, beat.move)
    and if beat.next is some(next) {
      pass(fighter, from, beat.move, next.frames)?.has_hit == beat.hits
    } else {
      beat.hits and any count: Count { pass(fighter, from, beat.move, count.n)?.has_hit == true }
    }
}

// The next `count` inputs go right, or all that are left.
spec fn lasts(fighter: Fighter, beats: [Beat], index: Int, from: Fight, count: Int) -> Bool {
  if count <= 0 { return true }
  beats.get(index) is some(beat)
    and goes_right(fighter, beat, from)
    and if beat.next is some(next) {
      pass(fighter, from, beat.move, next.frames) is some(passage)
        and lasts(fighter, beats, next.beat, passage.fight, count - 1)
    }
}

// An input and all those after it go right, however many laps are played.
spec fn works_from(fighter: Fighter, beats: [Beat], index: Int, from: Fight) -> Bool {
  opaque
  every count: Count { lasts(fighter, beats, index, from, count.n) }
}

// The last frame that an input can't do without: that of its hit, or else of its press.
spec fn last_needed(play: Play) -> Int { play.hit_frame else play.input.frame }

// An input works on a frame if that's after the frame `needed` by the one before it, nothing hits
// and the defender can't act until then, and the rest works from there.
spec fn works_on(
  fighter: Fighter,
  frames: [Frame],
  beats: [Beat],
  index: Int,
  needed: Int,
  frame: Int,
) -> Bool {
  0 <= needed < min(frame, frames.size)
    and pass(fighter, frames[needed].fight, none, frame - 1 - needed) is some(waited)
    and not waited.has_hit
    and works_from(fighter, beats, index, waited.fight)
}

// An input works on every frame from `first` to `last`, and not on the frame before or after.
spec fn is_window(
  fighter: Fighter,
  frames: [Frame],
  beats: [Beat],
  index: Int,
  needed: Int,
  first: Int,
  last: Int,
) -> Bool {
  (every frame in first..=last { works_on(fighter, frames, beats, index, needed, frame) })
    and not works_on(fighter, frames, beats, index, needed, first - 1)
    and not works_on(fighter, frames, beats, index, needed, last + 1)
}

spec fn is_slack(
  fighter: Fighter,
  frames: [Frame],
  plays: [Play],
  beats: [Beat],
  index: Int,
  slack: Slack,
) -> Bool {
  0 < index < plays.size
    and slack.early >= 0
    and slack.late >= 0
    and is_window(
      fighter,
      frames,
      beats,
      index,
      last_needed(plays[index - 1]),
      plays[index].input.frame - slack.early,
      plays[index].input.frame + slack.late,
    )
}

// Each beat is a play. A loop's last leads to the first of its lap, as many frames on as a lap
// takes.
spec fn are_beats(beats: [Beat], plays: [Play], lap_start: Int?, last_frame: Int) -> Bool {
  beats.size == plays.size
    and every index, beat in beats { is_beat(beat, plays, index, lap_start, last_frame) }
}

spec fn is_beat(beat: Beat, plays: [Play], index: Int, lap_start: Int?, last_frame: Int) -> Bool {
  plays.get(index) is some(play)
    and beat.move == play.input.move
    and beat.hits == (play.hit_frame is not none)
    and if plays.get(index + 1) is some(following) {
      beat.next is some(next)
        and next.beat == index + 1
        and play.input.frame + next.frames == following.input.frame
    } else if lap_start is some(start) {
      beat.next is some(next)
        and plays.get(next.beat) is some(first)
        and first.input.frame > start
        and (every earlier in 0..next.beat { plays[earlier].input.frame <= start })
        and play.input.frame + next.frames == first.input.frame + last_frame - start
    } else {
      beat.next is none
    }
}
