Stepped 870,330,086 frames from 3,751 starts, and kept 38,698,813 states.

Endless loop 1, of jab: 10 points every 11 frames
  frame  input  hits on  score  energy  slack
      1  jab          4     10     100
  and then, every 11 frames:
     12  jab         15     20     100  1 (1 late)
  Frames 4 and 15 both end in state 000100040064800a 80000000000c0001.
  Replay: --distance 10 --wall 0 jab@1 jab@12

Combo 1: 1,360 points from 44 hits in 612 frames
  frame  input  hits on  score  energy  slack
      1  jab          4     10     100
     12  jab         15     20     100  1 (1 late)
     23  jab         26     30     100  1 (1 late)
     34  jab         37     40     100  1 (1 late)
     45  jab         48     50     100  1 (1 late)
     56  nudge       60     62     100  0 (frame-perfect)
     61  sweep       68     90     100  4 (4 late)
     69  slam        81    145     100  5 (5 late)
     82  toss        90    185      80  6 (6 late)
    114  nudge      119    197      82  1 (1 late)
    120  sweep      127    225      85  3 (3 late)
    128  slam       140    280      90  5 (5 late)
    141  toss       149    320      70  6 (6 late)
    173  nudge      178    332      72  1 (1 late)
    179  sweep      186    360      75  3 (3 late)
    187  slam       199    415      80  5 (5 late)
    200  toss       208    455      60  6 (6 late)
    232  nudge      237    467      62  1 (1 late)
    238  sweep      245    495      65  3 (3 late)
    246  slam       258    550      70  5 (5 late)
    259  toss       267    590      50  6 (6 late)
    291  nudge      296    602      52  1 (1 late)
    297  sweep      304    630      55  3 (3 late)
    305  slam       317    685      60  5 (5 late)
    318  toss       326    725      40  6 (6 late)
    350  nudge      355    737      42  1 (1 late)
    356  sweep      363    765      45  3 (3 late)
    364  slam       376    820      50  5 (5 late)
    377  toss       385    860      30  6 (6 late)
    409  nudge      414    872      32  1 (1 late)
    415  sweep      422    900      35  3 (3 late)
    423  slam       435    955      40  5 (5 late)
    436  toss       444    995      20  6 (6 late)
    468  nudge      473   1007      22  1 (1 late)
    474  sweep      481   1035      25  3 (3 late)
    482  slam       494   1090      30  5 (5 late)
    495  toss       503   1130      10  6 (6 late)
    527  nudge      532   1142      12  1 (1 late)
    533  sweep      540   1170      15  3 (3 late)
    541  slam       553   1225      20  5 (5 late)
    554  toss       562   1265       0  6 (6 late)
    586  nudge      591   1277       2  1 (1 late)
    592  sweep      599   1305       5  3 (3 late)
    600  slam       612   1360      10  5 (5 late)
  Replay: --distance 10 --wall 21 jab@1 jab@12 jab@23 jab@34 jab@45 nudge@56 sweep@61 slam@69 toss@82 nudge@114 sweep@120 slam@128 toss@141 nudge@173 sweep@179 slam@187 toss@200 nudge@232 sweep@238 slam@246 toss@259 nudge@291 sweep@297 slam@305 toss@318 nudge@350 sweep@356 slam@364 toss@377 nudge@409 sweep@415 slam@423 toss@436 nudge@468 sweep@474 slam@482 toss@495 nudge@527 sweep@533 slam@541 toss@554 nudge@586 sweep@592 slam@600

Combo 2: 1,357 points from 44 hits in 615 frames
  frame  input  hits on  score  energy  slack
      1  jab          4     10     100
     12  jab         15     20     100  1 (1 late)
     23  jab         26     30     100  1 (1 late)
     34  jab         37     40     100  1 (1 late)
     45  jab         48     50     100  1 (1 late)
     56  nudge       60     62     100  0 (frame-perfect)
     65  cuff        71     87     100  4 (4 early)
     72  slam        84    142     100  4 (4 late)
     85  toss        93    182      80  6 (6 late)
    117  nudge      122    194      82  1 (1 late)
    123  sweep      130    222      85  3 (3 late)
    131  slam       143    277      90  5 (5 late)
    144  toss       152    317      70  6 (6 late)
    176  nudge      181    329      72  1 (1 late)
    182  sweep      189    357      75  3 (3 late)
    190  slam       202    412      80  5 (5 late)
    203  toss       211    452      60  6 (6 late)
    235  nudge      240    464      62  1 (1 late)
    241  sweep      248    492      65  3 (3 late)
    249  slam       261    547      70  5 (5 late)
    262  toss       270    587      50  6 (6 late)
    294  nudge      299    599      52  1 (1 late)
    300  sweep      307    627      55  3 (3 late)
    308  slam       320    682      60  5 (5 late)
    321  toss       329    722      40  6 (6 late)
    353  nudge      358    734      42  1 (1 late)
    359  sweep      366    762      45  3 (3 late)
    367  slam       379    817      50  5 (5 late)
    380  toss       388    857      30  6 (6 late)
    412  nudge      417    869      32  1 (1 late)
    418  sweep      425    897      35  3 (3 late)
    426  slam       438    952      40  5 (5 late)
    439  toss       447    992      20  6 (6 late)
    471  nudge      476   1004      22  1 (1 late)
    477  sweep      484   1032      25  3 (3 late)
    485  slam       497   1087      30  5 (5 late)
    498  toss       506   1127      10  6 (6 late)
    530  nudge      535   1139      12  1 (1 late)
    536  sweep      543   1167      15  3 (3 late)
    544  slam       556   1222      20  5 (5 late)
    557  toss       565   1262       0  6 (6 late)
    589  nudge      594   1274       2  1 (1 late)
    595  sweep      602   1302       5  3 (3 late)
    603  slam       615   1357      10  5 (5 late)
  Replay: --distance 10 --wall 26 jab@1 jab@12 jab@23 jab@34 jab@45 nudge@56 cuff@65 slam@72 toss@85 nudge@117 sweep@123 slam@131 toss@144 nudge@176 sweep@182 slam@190 toss@203 nudge@235 sweep@241 slam@249 toss@262 nudge@294 sweep@300 slam@308 toss@321 nudge@353 sweep@359 slam@367 toss@380 nudge@412 sweep@418 slam@426 toss@439 nudge@471 sweep@477 slam@485 toss@498 nudge@530 sweep@536 slam@544 toss@557 nudge@589 sweep@595 slam@603

Combo 3: 1,357 points from 44 hits in 615 frames
  frame  input  hits on  score  energy  slack
      1  jab          4     10     100
     12  jab         15     20     100  1 (1 late)
     23  jab         26     30     100  1 (1 late)
     34  jab         37     40     100  1 (1 late)
     45  jab         48     50     100  1 (1 late)
     56  nudge       60     62     100  0 (frame-perfect)
     61  sweep       68     90     100  4 (4 late)
     69  slam        81    145     100  5 (5 late)
     82  toss        90    185      80  6 (6 late)
    115  nudge      119    197      82  1 (1 early)
    124  cuff       130    222      85  4 (4 early)
    131  slam       143    277      90  4 (4 late)
    144  toss       152    317      70  6 (6 late)
    176  nudge      181    329      72  1 (1 late)
    182  sweep      189    357      75  3 (3 late)
    190  slam       202    412      80  5 (5 late)
    203  toss       211    452      60  6 (6 late)
    235  nudge      240    464      62  1 (1 late)
    241  sweep      248    492      65  3 (3 late)
    249  slam       261    547      70  5 (5 late)
    262  toss       270    587      50  6 (6 late)
    294  nudge      299    599      52  1 (1 late)
    300  sweep      307    627      55  3 (3 late)
    308  slam       320    682      60  5 (5 late)
    321  toss       329    722      40  6 (6 late)
    353  nudge      358    734      42  1 (1 late)
    359  sweep      366    762      45  3 (3 late)
    367  slam       379    817      50  5 (5 late)
    380  toss       388    857      30  6 (6 late)
    412  nudge      417    869      32  1 (1 late)
    418  sweep      425    897      35  3 (3 late)
    426  slam       438    952      40  5 (5 late)
    439  toss       447    992      20  6 (6 late)
    471  nudge      476   1004      22  1 (1 late)
    477  sweep      484   1032      25  3 (3 late)
    485  slam       497   1087      30  5 (5 late)
    498  toss       506   1127      10  6 (6 late)
    530  nudge      535   1139      12  1 (1 late)
    536  sweep      543   1167      15  3 (3 late)
    544  slam       556   1222      20  5 (5 late)
    557  toss       565   1262       0  6 (6 late)
    589  nudge      594   1274       2  1 (1 late)
    595  sweep      602   1302       5  3 (3 late)
    603  slam       615   1357      10  5 (5 late)
  Replay: --distance 10 --wall 26 jab@1 jab@12 jab@23 jab@34 jab@45 nudge@56 sweep@61 slam@69 toss@82 nudge@115 cuff@124 slam@131 toss@144 nudge@176 sweep@182 slam@190 toss@203 nudge@235 sweep@241 slam@249 toss@262 nudge@294 sweep@300 slam@308 toss@321 nudge@353 sweep@359 slam@367 toss@380 nudge@412 sweep@418 slam@426 toss@439 nudge@471 sweep@477 slam@485 toss@498 nudge@530 sweep@536 slam@544 toss@557 nudge@589 sweep@595 slam@603
