Stepped 7,984,787,362 frames from 31 starts, and kept 332,195,505 states.
Endless loop 1, of fluff: 20 points every 23 frames
  and then, every 23 frames:
  Frames 2015 and 2038 both end in state 0008000700648024 800b0037000e0001.
  Replay: --distance 10 --wall 200 fluff@1 fluff@23 fluff@45 fluff@67 fluff@89 fluff@111 dash@133 fluff@139 fluff@161 fluff@183 fluff@205 dash@227 jab@233 sweep@237 slam@245 toss@258 dash@271 dash@282 fluff@288 fluff@310 fluff@332 fluff@354 dash@376 fluff@382 fluff@404 fluff@426 fluff@448 fluff@470 fluff@492 dash@514 fluff@520 fluff@542 fluff@564 fluff@586 fluff@608 fluff@630 dash@652 fluff@658 fluff@680 fluff@702 fluff@724 fluff@746 fluff@768 dash@790 fluff@796 fluff@818 fluff@840 fluff@862 fluff@884 fluff@906 dash@928 fluff@934 fluff@956 fluff@978 fluff@1000 dash@1022 fluff@1026 fluff@1049 fluff@1072 fluff@1095 fluff@1118 fluff@1141 fluff@1164 fluff@1187 fluff@1210 fluff@1233 fluff@1256 fluff@1279 fluff@1302 fluff@1325 fluff@1348 fluff@1371 fluff@1394 fluff@1417 fluff@1440 fluff@1463 fluff@1486 fluff@1509 fluff@1532 fluff@1555 fluff@1578 fluff@1601 fluff@1624 fluff@1647 fluff@1670 fluff@1693 fluff@1716 fluff@1739 fluff@1762 fluff@1785 fluff@1808 fluff@1831 fluff@1854 fluff@1877 fluff@1899 fluff@1921 fluff@1943 fluff@1965 fluff@1987 fluff@2009 fluff@2032
Combo 1: 1,231 points from 55 hits in 1,211 frames
  Replay: --distance 10 --wall 200 fluff@1 fluff@23 fluff@45 fluff@67 fluff@89 fluff@111 dash@133 fluff@139 fluff@161 fluff@183 fluff@205 fluff@227 fluff@249 dash@271 fluff@277 cuff@299 toss@306 dash@319 dash@330 fluff@335 fluff@357 fluff@379 dash@401 fluff@406 fluff@428 fluff@450 fluff@472 fluff@494 dash@516 fluff@522 fluff@544 fluff@566 fluff@588 fluff@610 fluff@632 dash@654 fluff@660 fluff@682 fluff@704 fluff@726 fluff@748 fluff@770 dash@792 fluff@798 fluff@820 fluff@842 fluff@864 fluff@886 fluff@908 dash@930 fluff@936 fluff@958 fluff@980 fluff@1002 fluff@1024 dash@1046 fluff@1051 fluff@1073 fluff@1095 fluff@1117 sweep@1139 slam@1148 toss@1161 sweep@1191 slam@1199
Combo 2: 1,231 points from 55 hits in 1,210 frames
  Replay: --distance 10 --wall 200 fluff@1 fluff@23 fluff@45 fluff@67 fluff@89 fluff@111 dash@133 fluff@139 fluff@161 fluff@183 fluff@205 fluff@227 fluff@249 dash@271 fluff@277 fluff@299 cuff@321 toss@328 dash@341 dash@352 fluff@358 fluff@380 fluff@402 fluff@424 dash@446 fluff@452 fluff@474 fluff@496 fluff@518 fluff@540 fluff@562 dash@584 fluff@590 fluff@612 fluff@634 fluff@656 fluff@678 fluff@700 dash@722 fluff@728 fluff@750 fluff@772 fluff@794 fluff@816 fluff@838 dash@860 fluff@866 fluff@888 fluff@910 fluff@932 fluff@954 dash@976 fluff@981 fluff@1003 fluff@1025 fluff@1047 dash@1069 fluff@1073 fluff@1095 fluff@1117 sweep@1139 slam@1147 toss@1160 sweep@1190 slam@1198
Combo 3: 1,231 points from 55 hits in 1,211 frames
  Replay: --distance 10 --wall 200 fluff@1 fluff@23 fluff@45 fluff@67 fluff@89 fluff@111 dash@133 fluff@139 fluff@161 fluff@183 fluff@205 fluff@227 fluff@249 dash@271 fluff@277 fluff@299 fluff@321 fluff@343 fluff@365 dash@387 fluff@392 cuff@414 toss@421 dash@434 dash@445 fluff@450 fluff@472 fluff@494 dash@516 fluff@522 fluff@544 fluff@566 fluff@588 fluff@610 fluff@632 dash@654 fluff@660 fluff@682 fluff@704 fluff@726 fluff@748 fluff@770 dash@792 fluff@798 fluff@820 fluff@842 fluff@864 fluff@886 fluff@908 dash@930 fluff@936 fluff@958 fluff@980 fluff@1002 fluff@1024 dash@1046 fluff@1051 fluff@1073 fluff@1095 fluff@1117 sweep@1139 slam@1148 toss@1161 sweep@1191 slam@1199
