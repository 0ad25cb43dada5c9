# A pillow fighter with no endless loop. Take one frame off fluff's recovery to give her one.
gravity 1
meter 50
distance 10..20
wall 20

move poke
  windup 3
  active 2
  recovery 8
  reach 30
  height 20
  knockback 9
  stun 11
  score 10
  gain 2
  interrupt 5..9 on hit with swing toss

move swing
  windup 7
  active 3
  recovery 15
  reach 45
  height 35
  knockback 8
  stun 16
  score 35
  interrupt 9..14 on hit with toss feathers

# The launcher
move toss
  windup 8
  active 2
  recovery 18
  reach 40
  height 10
  knockback 4
  lift 14
  score 40
  cost 30
  interrupt 14..20 on hit with dash

# Keeps an airborne opponent up
move fluff
  windup 5
  active 2
  recovery 13
  reach 35
  height 30
  knockback 3
  lift 9
  score 20

move dash
  windup 6
  recovery 4
  lunge 3
  cost 10
  interrupt 5..10 with fluff

move feathers
  windup 10
  active 4
  recovery 30
  reach 70
  height 90
  knockback 40
  stun 20
  score 90
  cost 20
