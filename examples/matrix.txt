12
-336  942 -691 -191  334 -901 -851  682   98 -807 -251  194
-881  864   40 -560 -923 -823 -111 -143 -856 -507 -814  129
-130 -878  694  159 -746  941 -542  292  285  194  941 -873
 182  200 -187 -898 -547 -904  141  759 -727 -406 -141 -704
 108 -758  170 -368  148  672  397 -629 -788  192  170  309
-615 -237 -800  122  459 -871  156 -877  268 -578   17  394
  89 -124  592 -356  -46  200  892  -71 -259 -386 -491  627
-631  432  598 -500 -832  177 -385   76   14  793 -296  494
 -80 -410  248 -850 -758   49 -143 -662  551 -299 -688  912
   2 -136 -919  971  369 -841  566  143  174  617  793  676
-357 -303  424 -282  218   18  188  633  -65 -859  721 -808
 935 -447  -29  428  361 -866 -875  498  437 -365  326  184
