Cow     Calved      Dried off   Days  Tests  Milk kg   Fat kg   Protein kg   Status
Bella   2024-01-20  2024-12-10   305     10   8306.7    350.0        279.7   complete
Bella   2025-02-08  -            118      4   4482.2*   170.4*       139.4*  UNFINISHED
Clover  2024-03-02  2024-11-25   269      9   6552.8    285.1        226.0   complete (dried off early)
Daisy   2024-02-11  2024-12-20   305      2   8756.0*   365.0*       292.1*  BARELY TESTED
Fern    2025-05-28  -              -      0        -        -            -   UNFINISHED, UNTESTED

* Don't judge a cow by a starred total.
UNFINISHED     Not dried off yet. The totals are partial, and stop at her last test.
UNTESTED       There are no tests, so there are no totals.
BARELY TESTED  Too few tests or good samples: under 3, or over 70 days without one.
