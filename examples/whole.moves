# A whole character, with no endless loop. Take two frames off the jab's recovery to give her one.
gravity 1
meter 100
distance 10..40
wall 0..120

move jab
  windup 3
  active 2
  recovery 8
  reach 30
  height 20
  knockback 5
  stun 12
  score 10
  gain 2
  interrupt 5..9 on hit with cuff sweep

move nudge
  windup 4
  active 2
  recovery 10
  reach 36
  height 10
  knockback 6
  stun 13
  score 12
  gain 2
  interrupt 6..10 on hit with cuff sweep

move cuff
  windup 6
  active 3
  recovery 13
  reach 42
  height 35
  knockback 7
  stun 17
  score 25
  gain 3
  interrupt 8..13 on hit with swing slam toss

move sweep
  windup 7
  active 3
  recovery 15
  reach 50
  height 10
  knockback 6
  stun 18
  score 28
  gain 3
  interrupt 9..14 on hit with swing slam feathers

move swing
  windup 10
  active 3
  recovery 20
  reach 55
  height 45
  knockback 11
  stun 22
  score 45
  gain 5
  interrupt 12..18 on hit with feathers whirl storm

move slam
  windup 12
  active 4
  recovery 22
  reach 48
  height 30
  knockback 9
  stun 24
  score 55
  gain 5
  interrupt 14..20 on hit with toss whirl storm

# The launcher
move toss
  windup 8
  active 2
  recovery 20
  reach 40
  height 10
  knockback 4
  lift 14
  stun 20
  score 40
  cost 20
  interrupt 14..20 on hit with dash

# Keeps an airborne opponent up
move fluff
  windup 5
  active 2
  recovery 15
  reach 38
  height 60
  knockback 4
  lift 8
  stun 14
  score 20
  gain 2

move dash
  windup 6
  recovery 5
  lunge 3
  cost 15
  interrupt 5..11 with jab fluff

move feathers
  windup 11
  active 4
  recovery 24
  reach 80
  height 60
  knockback 14
  stun 24
  score 60
  cost 25
  interrupt 14..20 on hit with storm

move whirl
  windup 9
  active 5
  recovery 22
  lunge 2
  reach 40
  height 50
  knockback 8
  stun 26
  score 70
  cost 30
  interrupt 12..18 on hit with storm

# The super
move storm
  windup 8
  active 6
  recovery 46
  reach 75
  height 90
  knockback 30
  stun 30
  score 180
  cost 60
