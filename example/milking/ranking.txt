Rank  Cow     Calved      Days  Tests  Milk kg   Fat kg   Protein kg   % of herd  Status
   1  Bella   2024-06-01   140      3   9394.8~   362.0~       291.1~        128  PROJECTED
   2  Daisy   2023-11-20   305      6   9322.0    343.7        279.7         127  complete
   3  Fern    2024-03-13   220      4   6602.8~   354.6~       247.7~         90  PROJECTED
   4  Elsa    2023-12-19   305      7   6474.3    356.6        246.5          88  complete (not dried off yet)
   5  Gwen    2024-01-10   240      4   4994.5    199.8        149.8          68  complete (dried off early)
   -  Clover  2024-09-20    29      1        -        -            -           -  not ranked: UNFINISHED, BARELY TESTED

~ A forecast to day 305, from her last test and the herd's curve.
