// Reads the designer's file. README.md describes its format.
import ./fighter { Fighter, Interruption, Move, Span, Strike, max_amount, max_frames, max_speed }
import ./move_set { MoveId, MoveSet, max_moves }
import ./scales { Percent, Scale, Scales, max_scale_size }

pub data Mistake { line: Int, message: Text }

// Where a setting belongs. Those of a strike go under a move that has a reach.
type Scope = fighter | move | strike

table Setting | scope: Scope | low: Int | high: Int {
  gravity     | :fighter     | 1        | max_speed
  meter       | :fighter     | 0        | max_amount
  energy      | :fighter     | 0        | max_amount
  distance    | :fighter     | 0        | max_amount
  wall        | :fighter     | 0        | max_amount
  windup      | :move        | 0        | max_frames
  recovery    | :move        | 0        | max_frames
  lunge       | :move        | 0        | max_amount
  cost        | :move        | 0        | max_amount
  reach       | :strike      | 0        | max_amount
  height      | :strike      | 0        | max_amount
  active      | :strike      | 1        | max_frames
  knockback   | :strike      | 0        | max_amount
  lift        | :strike      | 0        | max_speed
  stun        | :strike      | 0        | max_frames
  score       | :strike      | 0        | max_amount
  gain        | :strike      | 0        | max_amount
  floor       | :strike      | 0        | 100
  counts      | :strike      | 0        | max_scale_size
}

type ScaleName = score | stun | lift

// A setting's value, which is in range. A single number is a span of one.
type Value { span: Span, line: Int }

// An `interrupt` line. It may name moves that come later in the file.
type Window { frames: Span, needs_hit: Bool, names: List<Text>, line: Int }

// The lines of one move, or those before the first move.
type Section {
  name: Text,
  line: Int,
  values: Map<Setting, Value> = Map(),
  windows: List<Window> = [],
  scales: Map<ScaleName, Scale> = Map(),
}

pub fn parse(text: Str) -> Fighter {
  var top = Section { name: "", line: 1 }, sections = List<Section>()
  for index, full_line in text.trim_prefix("\u{feff}").lines() {
    line = index + 1
    words = full_line.cut('#').0.words().list()
    [keyword, ..] = words else continue
    if keyword == "move" {
      sections.push(new_section(words[1..], line, sections))
    } else if keyword == "interrupt" {
      edit section = sections.last()
        else fail Mistake { line, message: "interrupt belongs under a move" }
      section.windows.push(parse_window(words[1..], line))
    } else if keyword == "scale" {
      if sections.size > 0 {
        fail Mistake { line, message: "scale belongs before the first move" }
      }

      top.set_scale(words[1..], line)
    } else {
      setting = Setting.from_name(keyword)
        else fail Mistake { line, message: "there's no setting called {keyword}" }
      if setting.scope == :fighter {
        if sections.size > 0 {
          fail Mistake { line, message: "{keyword} belongs before the first move" }
        }

        top.set(setting, words[1..], line)
      } else {
        edit section = sections.last()
          else fail Mistake { line, message: "{keyword} belongs under a move" }
        section.set(setting, words[1..], line)
      }
    }
  }

  build_fighter(top, sections)
}

// A name has to pass through a shell, and not look like an option.
const name_bytes =
  ascii_set_where(c => c is 'a'..='z' | 'A'..='Z' | '0'..='9' | '_' | '-' | '.' | '+')

fn new_section(words: [Str], line: Int, earlier: [Section]) -> Section {
  [name] = words else fail Mistake { line, message: "a move needs a name of one word" }
  if name.skip(0, name_bytes) < name.size or name.starts_with("-") {
    fail Mistake {
      line,
      message: "a name can have only A-Z, a-z, 0-9 and _.+-, and can't begin with -",
    }
  }

  if earlier.any(section => section.name == name) {
    fail Mistake { line, message: "there's already a move called {name}" }
  }

  if earlier.size == max_moves {
    fail Mistake { line, message: "there can be at most {max_moves} moves" }
  }

  Section { name, line }
}

fn Section.set(edit self, setting: Setting, words: [Str], line: Int) {
  if @values.has(setting) {
    fail Mistake { line, message: "{setting.name} is given twice" }
  }

  takes_range = setting is :distance | :wall
  if words is [word]
      and (takes_range or not word.contains(".."))
      and parse_span(word) is some(span)
      and setting.low <= span.first
      and span.last <= setting.high {
    @values[setting] = Value { span, line }
    return
  }

  or_range = if takes_range { ", or a range such as 10..30" } else { "" }
  fail Mistake {
    line,
    message: "{setting.name} takes a number from {setting.low} to {setting.high}{or_range}",
  }
}

// Reads "stun 100 90 75".
fn Section.set_scale(edit self, words: [Str], line: Int) {
  name = ScaleName.from_name(words.first() else "")
    else fail Mistake { line, message: "expected scale score, scale stun or scale lift" }
  if @scales.has(name) {
    fail Mistake { line, message: "scale {name.name} is given twice" }
  }

  numbers = words[1..].filter_map(word => word.parse_digits(10))
  if not numbers.reversed().is_sorted() { fail Mistake { line, message: "a scale can't rise" } }

  percents = numbers.filter_map(number => Percent.of(number))
  if percents.size < words.size - 1 or not (1 <= percents.size <= max_scale_size) {
    fail Mistake {
      line,
      message: "scale {name.name} takes 1 to {max_scale_size} numbers, each from 0 to 100",
    }
  }

  @scales[name] = percents
}

// Reads "5" or "5..9".
fn parse_span(word: Str) -> Span? {
  (before, after) = word.cut_text("..")
  first = try before.parse_digits(10)
  last = try (after else before).parse_digits(10)
  if 0 <= first <= last <= max_amount { Span { first, last } } else { none }
}

// Reads "5..9 with jab swing" or "5..9 on hit with jab swing".
fn parse_window(words: [Str], line: Int) -> Window {
  needs_hit = words is [_, "on", "hit", ..]
  with_at = if needs_hit { 3 } else { 1 }
  if words.size > with_at + 1
      and words[with_at] == "with"
      and parse_span(words[0]) is some(frames) {
    return Window { frames, needs_hit, names: words[with_at + 1..].map(name => "{name}"), line }
  }

  fail Mistake { line, message: "expected interrupt FIRST..LAST [on hit] with MOVE..." }
}

fn Section.span(self, setting: Setting) -> Span? { @values.get(setting)?.span }

fn Section.number(self, setting: Setting) -> Int? { @span(setting)?.first }

fn Section.scale(self, name: ScaleName) -> Scale { @scales.get(name) else [100] }

// Reports a mistake at the line that gave a setting.
fn Section.mistake(self, setting: Setting, message: Str) -> Mistake {
  Mistake { line: @values.get(setting)?.line else @line, message }
}

fn build_fighter(top: Section, sections: [Section]) -> Fighter {
  meter = top.number(:meter) else 0
  energy = top.number(:energy) else meter
  if energy > meter {
    fail top.mistake(:energy, "the meter holds only {meter} energy")
  }

  if sections.is_empty() { fail Mistake { line: 1, message: "there are no moves" } }

  ids = Map.of_pairs(List.filled_by(sections.size, id => (sections[id].name, id)))
  Fighter {
    moves: sections.map(section => build_move(section, meter, ids)),
    gravity: top.number(:gravity) else 1,
    meter,
    energy,
    distances: top.span(:distance) else Span { first: 0, last: 0 },
    walls: top.span(:wall),
    scales: Scales { score: top.scale(:score), stun: top.scale(:stun), lift: top.scale(:lift) },
  }
}

fn build_move(section: Section, meter: Int, ids: Map<Text, Int>) -> Move {
  var move = Move {
    name: section.name,
    windup: section.number(:windup) else 0,
    recovery: section.number(:recovery) else 0,
    lunge: section.number(:lunge) else 0,
    cost: section.number(:cost) else 0,
    strike: build_strike(section),
  }

  // Accepting a move that can never be used would hide its loops.
  if move.cost > meter {
    fail section.mistake(:cost, "the meter holds only {meter} energy")
  }

  if move.lunge > 0 and move.windup == 0 {
    fail section.mistake(:lunge, "lunge does nothing unless the move has a windup")
  }

  if move.total_frames() == 0 {
    fail Mistake {
      line: section.line,
      message: "{move.name} needs a windup, a reach or a recovery",
    }
  }

  for window in section.windows {
    move.interruptions.push(build_interruption(window, move, ids))
  }

  move
}

fn build_strike(section: Section) -> Strike? {
  reach = section.number(:reach) else {
    for setting, _ in section.values {
      if setting.scope == :strike {
        fail section.mistake(setting, "{setting.name} does nothing unless the move has a reach")
      }
    }

    return none
  }

  Strike {
    active: section.number(:active) else 1,
    reach,
    height: section.number(:height) else reach,
    knockback: section.number(:knockback) else 0,
    lift: section.number(:lift) else 0,
    stun: section.number(:stun) else 0,
    score: section.number(:score) else 0,
    gain: section.number(:gain) else 0,
    floor: section.number(:floor) else 0,
    counts: section.number(:counts) else 1,
  }
}

fn build_interruption(window: Window, move: Move, ids: Map<Text, Int>) -> Interruption {
  line = window.line
  if window.frames.first < 2 or window.frames.last > move.total_frames() {
    fail Mistake {
      line,
      message: "{move.name} can be interrupted only from frame 2 to its last, which is {move.total_frames()}",
    }
  }

  if window.needs_hit and move.strike is none {
    fail Mistake { line, message: "{move.name} has no reach, so it never hits" }
  }

  var into = MoveSet.new()
  for name in window.names {
    into.add(ids.get(name) else fail Mistake { line, message: "there's no move called {name}" })
  }

  // A move hits no sooner than the frame after its windup, and a press comes first in its frame.
  if window.needs_hit and window.frames.last < move.windup + 2 {
    fail Mistake { line, message: "this window closes before {move.name} can have hit" }
  }

  Interruption { frames: window.frames, needs_hit: window.needs_hit, into }
}
