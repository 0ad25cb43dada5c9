// Writes a fighter as a move file, so that the tests can give random ones to the command.
import ./fighter { Fighter, Move }
import ./scales { Scale }

pub fn file_of(fighter: Fighter) -> Text {
  var text = "gravity {fighter.gravity}\nmeter {fighter.meter}\nenergy {fighter.energy}\n"
  text.add("distance {fighter.distances.first}..{fighter.distances.last}\n")
  if fighter.walls is some(walls) { text.add("wall {walls.first}..{walls.last}\n") }
  text.add(write_scale("score", fighter.scales.score))
  text.add(write_scale("stun", fighter.scales.stun))
  text.add(write_scale("lift", fighter.scales.lift))
  for move in fighter.moves { text.add(write_move(fighter, move)) }
  text
}

fn write_scale(name: Str, scale: Scale) -> Text {
  if scale == [100] { "" } else { "scale {name} {scale.map(number => "{number}").join(" ")}\n" }
}

fn write_move(fighter: Fighter, move: Move) -> Text {
  var text = "move {move.name}\nwindup {move.windup}\nrecovery {move.recovery}\n"
  text.add("lunge {move.lunge}\ncost {move.cost}\n")
  if move.strike is some(strike) {
    text.add("active {strike.active}\nreach {strike.reach}\nheight {strike.height}\n")
    text.add("knockback {strike.knockback}\nlift {strike.lift}\nstun {strike.stun}\n")
    text.add("score {strike.score}\ngain {strike.gain}\n")
    text.add("floor {strike.floor}\ncounts {strike.counts}\n")
  }

  for window in move.interruptions {
    names = window.into.list().map(id => fighter.moves[id].name).join(" ")
    condition = if window.needs_hit { " on hit" } else { "" }
    text.add("interrupt {window.frames.first}..{window.frames.last}{condition} with {names}\n")
  }

  text
}
