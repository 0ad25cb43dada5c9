Stepped 119,657,593 frames from 3,751 starts, and kept 7,687,486 states.

There are no endless loops.
A lunge can bring the attacker nearer than 10 before the first hit. That wasn't searched: begin distance at 0 to cover it.

Combo 1: 239 points from 5 hits in 45 frames
  frame  input  hits on  score  energy  slack
      1  jab          4     10     100
      5  sweep       12     38     100  4 (4 late)
     13  slam        25     82     100  5 (5 late)
     26  whirl       35    131      70  6 (6 late)
     37  storm       45    239      10  6 (6 late)
  Replay: --distance 10 --wall 0 jab@1 sweep@5 slam@13 whirl@26 storm@37
