Stepped 721,814,845 frames from 3,751 starts, and kept 32,167,486 states.

There are no endless loops.
A lunge can bring the attacker nearer than 10 before the first hit. That wasn't searched: begin distance at 0 to cover it.

Combo 1: 1,778 points from 58 hits in 873 frames
  frame  input  hits on  score  energy  slack
      1  nudge        5     12     100
      6  sweep       13     40     100  4 (4 late)
     14  slam        26     95     100  5 (5 late)
     27  toss        35    135      80  6 (6 late)
     57  fluff       62    155      82  0 (frame-perfect)
     79  jab         82    165      84  0 (frame-perfect)
     83  sweep       90    193      87  4 (4 late)
     91  slam       103    248      92  5 (5 late)
    104  toss       112    288      72  6 (6 late)
    134  fluff      139    308      74  0 (frame-perfect)
    156  jab        159    318      76  0 (frame-perfect)
    160  sweep      167    346      79  4 (4 late)
    168  slam       180    401      84  5 (5 late)
    181  toss       189    441      64  6 (6 late)
    211  fluff      216    461      66  0 (frame-perfect)
    233  jab        236    471      68  0 (frame-perfect)
    237  sweep      244    499      71  4 (4 late)
    245  slam       257    554      76  5 (5 late)
    258  toss       266    594      56  6 (6 late)
    288  fluff      293    614      58  0 (frame-perfect)
    310  jab        313    624      60  0 (frame-perfect)
    314  sweep      321    652      63  4 (4 late)
    322  slam       334    707      68  5 (5 late)
    335  toss       343    747      48  6 (6 late)
    365  fluff      370    767      50  0 (frame-perfect)
    387  jab        390    777      52  0 (frame-perfect)
    391  sweep      398    805      55  4 (4 late)
    399  slam       411    860      60  5 (5 late)
    412  toss       420    900      40  6 (6 late)
    442  fluff      447    920      42  0 (frame-perfect)
    464  jab        467    930      44  0 (frame-perfect)
    468  sweep      475    958      47  4 (4 late)
    476  slam       488   1013      52  5 (5 late)
    489  toss       497   1053      32  6 (6 late)
    519  fluff      524   1073      34  0 (frame-perfect)
    541  jab        544   1083      36  0 (frame-perfect)
    545  sweep      552   1111      39  4 (4 late)
    553  slam       565   1166      44  5 (5 late)
    566  toss       574   1206      24  6 (6 late)
    596  fluff      601   1226      26  0 (frame-perfect)
    618  jab        621   1236      28  0 (frame-perfect)
    622  sweep      629   1264      31  4 (4 late)
    630  slam       642   1319      36  5 (5 late)
    643  toss       651   1359      16  6 (6 late)
    673  fluff      678   1379      18  0 (frame-perfect)
    695  jab        698   1389      20  0 (frame-perfect)
    699  sweep      706   1417      23  4 (4 late)
    707  slam       719   1472      28  5 (5 late)
    720  toss       728   1512       8  6 (6 late)
    750  fluff      755   1532      10  0 (frame-perfect)
    772  jab        775   1542      12  0 (frame-perfect)
    776  sweep      783   1570      15  4 (4 late)
    784  slam       796   1625      20  5 (5 late)
    797  toss       805   1665       0  6 (6 late)
    827  fluff      832   1685       2  0 (frame-perfect)
    849  jab        852   1695       4  0 (frame-perfect)
    853  sweep      860   1723       7  4 (4 late)
    861  slam       873   1778      12  5 (5 late)
  Replay: --distance 10 --wall 0 nudge@1 sweep@6 slam@14 toss@27 fluff@57 jab@79 sweep@83 slam@91 toss@104 fluff@134 jab@156 sweep@160 slam@168 toss@181 fluff@211 jab@233 sweep@237 slam@245 toss@258 fluff@288 jab@310 sweep@314 slam@322 toss@335 fluff@365 jab@387 sweep@391 slam@399 toss@412 fluff@442 jab@464 sweep@468 slam@476 toss@489 fluff@519 jab@541 sweep@545 slam@553 toss@566 fluff@596 jab@618 sweep@622 slam@630 toss@643 fluff@673 jab@695 sweep@699 slam@707 toss@720 fluff@750 jab@772 sweep@776 slam@784 toss@797 fluff@827 jab@849 sweep@853 slam@861

Combo 2: 1,776 points from 58 hits in 872 frames
  frame  input  hits on  score  energy  slack
      1  jab          4     10     100
      5  sweep       12     38     100  4 (4 late)
     13  slam        25     93     100  5 (5 late)
     26  toss        34    133      80  6 (6 late)
     56  fluff       61    153      82  0 (frame-perfect)
     78  jab         81    163      84  0 (frame-perfect)
     82  sweep       89    191      87  4 (4 late)
     90  slam       102    246      92  5 (5 late)
    103  toss       111    286      72  6 (6 late)
    133  fluff      138    306      74  0 (frame-perfect)
    155  jab        158    316      76  0 (frame-perfect)
    159  sweep      166    344      79  4 (4 late)
    167  slam       179    399      84  5 (5 late)
    180  toss       188    439      64  6 (6 late)
    210  fluff      215    459      66  0 (frame-perfect)
    232  jab        235    469      68  0 (frame-perfect)
    236  sweep      243    497      71  4 (4 late)
    244  slam       256    552      76  5 (5 late)
    257  toss       265    592      56  6 (6 late)
    287  fluff      292    612      58  0 (frame-perfect)
    309  jab        312    622      60  0 (frame-perfect)
    313  sweep      320    650      63  4 (4 late)
    321  slam       333    705      68  5 (5 late)
    334  toss       342    745      48  6 (6 late)
    364  fluff      369    765      50  0 (frame-perfect)
    386  jab        389    775      52  0 (frame-perfect)
    390  sweep      397    803      55  4 (4 late)
    398  slam       410    858      60  5 (5 late)
    411  toss       419    898      40  6 (6 late)
    441  fluff      446    918      42  0 (frame-perfect)
    463  jab        466    928      44  0 (frame-perfect)
    467  sweep      474    956      47  4 (4 late)
    475  slam       487   1011      52  5 (5 late)
    488  toss       496   1051      32  6 (6 late)
    518  fluff      523   1071      34  0 (frame-perfect)
    540  jab        543   1081      36  0 (frame-perfect)
    544  sweep      551   1109      39  4 (4 late)
    552  slam       564   1164      44  5 (5 late)
    565  toss       573   1204      24  6 (6 late)
    595  fluff      600   1224      26  0 (frame-perfect)
    617  jab        620   1234      28  0 (frame-perfect)
    621  sweep      628   1262      31  4 (4 late)
    629  slam       641   1317      36  5 (5 late)
    642  toss       650   1357      16  6 (6 late)
    672  fluff      677   1377      18  0 (frame-perfect)
    694  jab        697   1387      20  0 (frame-perfect)
    698  sweep      705   1415      23  4 (4 late)
    706  slam       718   1470      28  5 (5 late)
    719  toss       727   1510       8  6 (6 late)
    749  fluff      754   1530      10  0 (frame-perfect)
    771  jab        774   1540      12  0 (frame-perfect)
    775  sweep      782   1568      15  4 (4 late)
    783  slam       795   1623      20  5 (5 late)
    796  toss       804   1663       0  6 (6 late)
    826  fluff      831   1683       2  0 (frame-perfect)
    848  jab        851   1693       4  0 (frame-perfect)
    852  sweep      859   1721       7  4 (4 late)
    860  slam       872   1776      12  5 (5 late)
  Replay: --distance 30 --wall 0 jab@1 sweep@5 slam@13 toss@26 fluff@56 jab@78 sweep@82 slam@90 toss@103 fluff@133 jab@155 sweep@159 slam@167 toss@180 fluff@210 jab@232 sweep@236 slam@244 toss@257 fluff@287 jab@309 sweep@313 slam@321 toss@334 fluff@364 jab@386 sweep@390 slam@398 toss@411 fluff@441 jab@463 sweep@467 slam@475 toss@488 fluff@518 jab@540 sweep@544 slam@552 toss@565 fluff@595 jab@617 sweep@621 slam@629 toss@642 fluff@672 jab@694 sweep@698 slam@706 toss@719 fluff@749 jab@771 sweep@775 slam@783 toss@796 fluff@826 jab@848 sweep@852 slam@860

Combo 3: 1,775 points from 58 hits in 876 frames
  frame  input  hits on  score  energy  slack
      1  nudge        5     12     100
     10  cuff        16     37     100  4 (4 early)
     17  slam        29     92     100  4 (4 late)
     30  toss        38    132      80  6 (6 late)
     60  fluff       65    152      82  0 (frame-perfect)
     82  jab         85    162      84  0 (frame-perfect)
     86  sweep       93    190      87  4 (4 late)
     94  slam       106    245      92  5 (5 late)
    107  toss       115    285      72  6 (6 late)
    137  fluff      142    305      74  0 (frame-perfect)
    159  jab        162    315      76  0 (frame-perfect)
    163  sweep      170    343      79  4 (4 late)
    171  slam       183    398      84  5 (5 late)
    184  toss       192    438      64  6 (6 late)
    214  fluff      219    458      66  0 (frame-perfect)
    236  jab        239    468      68  0 (frame-perfect)
    240  sweep      247    496      71  4 (4 late)
    248  slam       260    551      76  5 (5 late)
    261  toss       269    591      56  6 (6 late)
    291  fluff      296    611      58  0 (frame-perfect)
    313  jab        316    621      60  0 (frame-perfect)
    317  sweep      324    649      63  4 (4 late)
    325  slam       337    704      68  5 (5 late)
    338  toss       346    744      48  6 (6 late)
    368  fluff      373    764      50  0 (frame-perfect)
    390  jab        393    774      52  0 (frame-perfect)
    394  sweep      401    802      55  4 (4 late)
    402  slam       414    857      60  5 (5 late)
    415  toss       423    897      40  6 (6 late)
    445  fluff      450    917      42  0 (frame-perfect)
    467  jab        470    927      44  0 (frame-perfect)
    471  sweep      478    955      47  4 (4 late)
    479  slam       491   1010      52  5 (5 late)
    492  toss       500   1050      32  6 (6 late)
    522  fluff      527   1070      34  0 (frame-perfect)
    544  jab        547   1080      36  0 (frame-perfect)
    548  sweep      555   1108      39  4 (4 late)
    556  slam       568   1163      44  5 (5 late)
    569  toss       577   1203      24  6 (6 late)
    599  fluff      604   1223      26  0 (frame-perfect)
    621  jab        624   1233      28  0 (frame-perfect)
    625  sweep      632   1261      31  4 (4 late)
    633  slam       645   1316      36  5 (5 late)
    646  toss       654   1356      16  6 (6 late)
    676  fluff      681   1376      18  0 (frame-perfect)
    698  jab        701   1386      20  0 (frame-perfect)
    702  sweep      709   1414      23  4 (4 late)
    710  slam       722   1469      28  5 (5 late)
    723  toss       731   1509       8  6 (6 late)
    753  fluff      758   1529      10  0 (frame-perfect)
    775  jab        778   1539      12  0 (frame-perfect)
    779  sweep      786   1567      15  4 (4 late)
    787  slam       799   1622      20  5 (5 late)
    800  toss       808   1662       0  6 (6 late)
    830  fluff      835   1682       2  0 (frame-perfect)
    852  jab        855   1692       4  0 (frame-perfect)
    856  sweep      863   1720       7  4 (4 late)
    864  slam       876   1775      12  5 (5 late)
  Replay: --distance 24 --wall 6 nudge@1 cuff@10 slam@17 toss@30 fluff@60 jab@82 sweep@86 slam@94 toss@107 fluff@137 jab@159 sweep@163 slam@171 toss@184 fluff@214 jab@236 sweep@240 slam@248 toss@261 fluff@291 jab@313 sweep@317 slam@325 toss@338 fluff@368 jab@390 sweep@394 slam@402 toss@415 fluff@445 jab@467 sweep@471 slam@479 toss@492 fluff@522 jab@544 sweep@548 slam@556 toss@569 fluff@599 jab@621 sweep@625 slam@633 toss@646 fluff@676 jab@698 sweep@702 slam@710 toss@723 fluff@753 jab@775 sweep@779 slam@787 toss@800 fluff@830 jab@852 sweep@856 slam@864
