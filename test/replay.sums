1718245099 303 town-1-term-00
1538454680 9059 town-1-term-01
2769716240 8545 town-1-term-02
1910714328 8847 town-1-term-03
3106637306 10300 town-1-term-04
3613406208 10017 town-1-term-05
847244744 10026 town-1-term-06
4029994392 10143 town-1-term-07
4220476385 9836 town-1-term-08
4168163545 9518 town-1-term-09
888693479 10058 town-1-term-10
3178814230 9603 town-1-term-11
4040763682 10945 town-1-term-12
3636300271 11040 town-1-term-13
2244546702 10648 town-1-term-14
3322555692 11995 town-1-term-15
491351531 10762 town-1-term-16
2524054889 9824 town-1-term-17
518568114 11591 town-1-term-18
3835947237 9893 town-1-term-19
1603216128 9700 town-1-term-20
1542715953 11020 town-1-term-21
934947985 9812 town-1-term-22
1052771644 11124 town-1-term-23
2506424023 11121 town-1-term-24
1407908800 10869 town-1-term-25
2797543265 11961 town-1-term-26
4167620472 11915 town-1-term-27
1744771185 10949 town-1-term-28
3426785490 11261 town-1-term-29
1488471814 11726 town-1-term-30
1005532396 303 town-2-term-00
1046775111 8687 town-2-term-01
294587683 8757 town-2-term-02
840764152 8736 town-2-term-03
1728371040 8966 town-2-term-04
2015985799 9091 town-2-term-05
3710625430 9547 town-2-term-06
183026385 9854 town-2-term-07
3081483598 10096 town-2-term-08
3332246622 9649 town-2-term-09
2455242193 10499 town-2-term-10
1111123099 10430 town-2-term-11
470046014 10430 town-2-term-12
546600436 11198 town-2-term-13
2440996191 10440 town-2-term-14
3267527999 11574 town-2-term-15
1410276018 10885 town-2-term-16
3336324223 9642 town-2-term-17
1193002938 9890 town-2-term-18
3841040734 9784 town-2-term-19
3812384806 10805 town-2-term-20
121853269 11263 town-2-term-21
4136599657 10096 town-2-term-22
2842075605 9919 town-2-term-23
2986963878 10219 town-2-term-24
1101168965 11233 town-2-term-25
1321023177 12181 town-2-term-26
253904897 12444 town-2-term-27
3665711332 11163 town-2-term-28
3761083994 11503 town-2-term-29
1631158042 11674 town-2-term-30
3714093797 303 town-7-term-00
2278002150 9095 town-7-term-01
1666340353 8585 town-7-term-02
887029504 8952 town-7-term-03
2028300067 9497 town-7-term-04
401250322 9403 town-7-term-05
2816834769 11081 town-7-term-06
4048288503 10668 town-7-term-07
400270291 9958 town-7-term-08
2449153237 9857 town-7-term-09
3737761168 10642 town-7-term-10
2781165202 10568 town-7-term-11
111830084 11200 town-7-term-12
2764231098 11135 town-7-term-13
2404120263 10296 town-7-term-14
635700329 9920 town-7-term-15
823339769 9681 town-7-term-16
2001405202 9881 town-7-term-17
2435569770 10511 town-7-term-18
1999411548 10118 town-7-term-19
2485102830 9970 town-7-term-20
151738193 10307 town-7-term-21
3490738806 10382 town-7-term-22
3276898489 10522 town-7-term-23
650746595 11850 town-7-term-24
2760837064 10858 town-7-term-25
4181789717 10646 town-7-term-26
67591648 10655 town-7-term-27
3748437570 10351 town-7-term-28
307922894 11326 town-7-term-29
872107680 12542 town-7-term-30
