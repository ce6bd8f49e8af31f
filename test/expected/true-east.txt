TRUE HEADINGS (only where the variation is 7.0E)
Compass reads  True  |  For true  Steer
          000   004  |       000    357
          015   023  |       015    009
          030   042  |       030    020
          045   059  |       045    033
          060   074  |       060    046
          075   089  |       075    061
          090   103  |       090    076
          105   116  |       105    093
          120   130  |       120    109
          135   144  |       135    125
          150   158  |       150    141
          165   172  |       165    157
          180   186  |       180    173
          195   199  |       195    190
          210   212  |       210    208
          225   224  |       225    226
          240   236  |       240    246
          255   248  |       255    264
          270   260  |       270    281
          285   273  |       285    297
          300   288  |       300    311
          315   305  |       315    323
          330   323  |       330    335
          345   343  |       345    346
