Revision as of 2026-09-01

Losses
found       stand  lot       grade        m3  lost/m3  borne by
2026-06-10  North  spruce A  A to B  120.000    38.00  seller, before the risk passed
2026-08-20  North  spruce A  B to C   40.000    34.00  buyer, after a missed deadline
2026-08-20  Brook  spruce B  B to C   50.000    52.00  seller, before the risk passed

Already cut
date        stand  lot       cut as       m3  price/m3
2026-03-12  North  spruce A  A       100.000    110.00
2026-07-02  North  spruce A  B        80.000     72.00

Substitutes
for    lot       from   grade       m3
North  spruce A  Ridge  A      120.000
Brook  spruce B  Ridge  A       30.000

Without a substitute
stand  lot           m3
Brook  spruce B  20.000

Cutting list
cut by      stand  kind        lot       cut as       m3  price/m3
2026-07-10  North  salvage     spruce A  C        40.000     72.00
2026-09-19  Brook  salvage     spruce B  C        50.000     38.00
2026-12-31  North  sound       spruce A  A       180.000    110.00
2026-12-31  North  sound       pine B    B       150.000     75.00
2026-12-31  Brook  sound       spruce B  B       150.000     90.00
2026-12-31  Ridge  substitute  spruce A  A       120.000    110.00
2026-12-31  Ridge  substitute  spruce B  A        30.000     90.00

Salvage deadlines
cut by      stand      m3  status
2026-07-10  North  40.000  overdue
2026-09-19  Brook  50.000  open

Price
agreed           73,250.00
seller's losses  -7,160.00
substitutes      15,900.00
revised          81,990.00
change           +8,740.00
