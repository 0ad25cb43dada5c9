// The moves and fighters that the tests in this folder share.

// Nothing but a scale ends this jab's loop. A scale has to round the strong one's score.
pub const jab = "move jab\nwindup 2\nrecovery 3\nreach 15\nstun 9\nscore 10\n"
pub const strong_jab = jab.replace("score 10", "score 15")

// This one loops only with a dash.
pub const pushing_jab = "move jab\nwindup 2\nrecovery 3\nreach 15\nknockback 6\nstun 12\nscore 10\n"

// This one loops only if it may interrupt itself.
pub const slow_jab = "move jab\nwindup 4\nrecovery 9\nreach 9\nstun 8\nscore 5\n"

pub const dash = "move dash\nwindup 5\nlunge 6\n"
pub const throw = "move throw\nwindup 4\nrecovery 10\nreach 50\nstun 5\nscore 7\n"
pub const shove = "move shove\nwindup 4\nrecovery 20\nreach 15\nknockback 30\nstun 5\n"

pub const pillow_file: [u8] = embed "../../examples/pillow.moves"
pub const pillow = pillow_file.utf8_lossy()
pub const careless_pillow = pillow.replace("recovery 13", "recovery 12")

pub const boxer = """
  meter 10
  distance 2..3
  wall 4..5
  move jab
    windup 2
    recovery 2
    reach 10
    knockback 4
    stun 6
    score 7
    interrupt 4..5 on hit with zap
  move zap
    windup 3
    recovery 9
    reach 10
    stun 2
    score 20
    cost 6
    interrupt 5 with zap
  """

pub const brawler = """
  meter 10
  distance 5
  move jab
    windup 2
    recovery 7
    reach 15
    knockback 2
    stun 9
    score 10
    interrupt 4..4 on hit with swing storm
  move swing
    windup 5
    recovery 12
    reach 20
    knockback 3
    stun 10
    score 30
    interrupt 8..8 on hit with storm
  move slam
    windup 14
    recovery 8
    reach 20
    knockback 1
    stun 11
    score 50
  move storm
    windup 8
    recovery 30
    reach 40
    stun 5
    score 90
    cost 10
  """

pub const rusher = """
  distance 10..14
  move jab
    windup 2
    recovery 6
    reach 10
    stun 5
    score 10
  move rush
    windup 4
    recovery 10
    lunge 2
    reach 10
    stun 5
    score 25
  move tap
    windup 1
    recovery 4
    reach 12
    stun 2
  """

// She loops only in the corner.
pub const cornerer = """
  wall 3..6
  move jab
    windup 2
    recovery 2
    reach 4
    knockback 2
    stun 6
    score 10
  """
