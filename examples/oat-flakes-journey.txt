Shelf life with the journey, then at 25 °C: 174 days
Limited by: rancidity in batch C
Left on arrival: 123 days

Days to each limit, if the journey ended after each leg
leg  days  counted at  crunch  rancidity  vitamin
  1    14       25 °C     356        238      407
  2    30       38 °C     307        178      294
  3     7       30 °C     303        174      288

Days to each limit without the journey, with 95% confidence
attribute  limit        days  change                              batches
crunch     at least 6    356  straight (both fit; this is safer)  pooled (p = 0.391)
rancidity  at most 4     238  exponential                         differ (p < 0.001)
vitamin    at least 75   407  exponential                         pooled (p = 0.593)

Fits at 25 °C
attribute  batch  start   per day  Ea kJ/mol  likeliest days  cautious days
crunch     (all)   8.99  -0.00772       60.9             387            356
rancidity  A      0.812   +0.485%       70.4             328            308
rancidity  B      0.779   +0.519%       71.2             314            298
rancidity  C      0.788   +0.623%       68.9             260            238
vitamin    (all)    100  -0.0662%       95.7             436            407

Rates per day in storage
attribute  batch  stored at  measured  Arrhenius
crunch     (all)      35 °C   -0.0173    -0.0171
crunch     (all)      40 °C   -0.0247    -0.0250
crunch     (all)      45 °C   -0.0363    -0.0362
rancidity  A          35 °C    +1.22%     +1.22%
rancidity  A          40 °C    +1.90%     +1.89%
rancidity  A          45 °C    +2.89%     +2.89%
rancidity  B          35 °C    +1.31%     +1.32%
rancidity  B          40 °C    +2.06%     +2.05%
rancidity  B          45 °C    +3.15%     +3.16%
rancidity  C          35 °C    +1.55%     +1.54%
rancidity  C          40 °C    +2.34%     +2.36%
rancidity  C          45 °C    +3.58%     +3.58%
vitamin    (all)      35 °C   -0.228%    -0.232%
vitamin    (all)      40 °C   -0.425%    -0.420%
vitamin    (all)      45 °C   -0.748%    -0.749%
