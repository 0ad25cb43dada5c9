Stepped 4,194,101,892 frames from 6,611 starts, and kept 322,806,600 states.
Endless loop 1, of fluff: 20 points every 19 frames
  and then, every 19 frames:
  Frames 6 and 25 both end in state 000400060032800a 8009000000000001.
  Replay: --distance 10 --wall 0 fluff@1 fluff@20
Combo 1: 815 points from 40 hits in 743 frames
  Replay: --distance 10 --wall 115 fluff@1 fluff@15 fluff@34 dash@47 fluff@53 fluff@72 fluff@91 fluff@110 fluff@129 fluff@148 dash@161 fluff@167 fluff@186 fluff@205 fluff@224 fluff@243 fluff@262 dash@275 fluff@281 fluff@300 fluff@319 fluff@338 fluff@357 fluff@376 dash@389 fluff@395 fluff@414 fluff@433 fluff@452 fluff@471 fluff@490 dash@503 fluff@509 fluff@528 fluff@547 fluff@566 fluff@585 fluff@604 fluff@623 fluff@642 fluff@661 fluff@680 fluff@699 fluff@718 swing@734
Combo 2: 795 points from 39 hits in 724 frames
  Replay: --distance 11 --wall 600 fluff@1 fluff@20 dash@34 fluff@39 fluff@53 fluff@72 fluff@91 fluff@110 fluff@129 dash@142 fluff@148 fluff@167 fluff@186 fluff@205 fluff@224 fluff@243 dash@256 fluff@262 fluff@281 fluff@300 fluff@319 fluff@338 fluff@357 dash@370 fluff@376 fluff@395 fluff@414 fluff@433 fluff@452 fluff@471 dash@484 fluff@490 fluff@509 fluff@528 fluff@547 fluff@566 fluff@585 fluff@604 fluff@623 fluff@642 fluff@661 fluff@680 fluff@699 swing@715
Combo 3: 785 points from 39 hits in 714 frames
  Replay: --distance 10 --wall 109 fluff@1 fluff@15 fluff@34 dash@47 fluff@53 fluff@72 fluff@91 fluff@110 fluff@129 fluff@148 dash@161 fluff@167 fluff@186 fluff@205 fluff@224 fluff@243 fluff@262 dash@275 fluff@281 fluff@300 fluff@319 fluff@338 fluff@357 fluff@376 dash@389 fluff@395 fluff@414 fluff@433 fluff@452 fluff@471 fluff@490 dash@503 fluff@509 fluff@528 fluff@547 fluff@566 fluff@585 fluff@604 fluff@623 fluff@642 fluff@661 fluff@680 poke@702 swing@707
