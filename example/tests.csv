cow,date,milk_kg,fat_pct,protein_pct
Bella,2024-02-05,31.3,4.09,3.29
Bella,2024-03-05,34.0,3.97,3.22
Clover,2024-03-05,21.4,4.50,3.54
Daisy,2024-03-05,34.3,3.96,3.21
Bella,2024-04-05,33.3,4.00,3.23
Clover,2024-04-05,29.2,4.17,3.34
Bella,2024-05-05,31.5,4.08,3.28
Clover,2024-05-05,29.3,4.17,3.34
Bella,2024-06-05,29.3,4.17,3.34
Clover,2024-06-05,28.0,4.22,3.37
Bella,2024-07-05,27.0,4.26,3.40
Clover,2024-07-05,26.2,4.30,3.42
Bella,2024-08-05,24.7,4.36,3.46
Clover,2024-08-05,24.2,4.38,3.47
Bella,2024-09-05,22.5,4.46,3.52
Clover,2024-09-05,22.2,4.47,3.52
Daisy,2024-09-05,25.3,4.34,3.44
Bella,2024-10-05,20.4,4.54,3.57
Clover,2024-10-05,20.3,4.55,3.57
Bella,2024-11-05,18.5,4.63,3.62
Clover,2024-11-05,18.4,4.63,3.62
Bella,2024-12-05,16.7,4.70,3.67
Bella,2025-03-05,38.0,3.80,3.11
Bella,2025-04-05,39.3,3.75,3.08
Bella,2025-05-05,37.9,3.81,3.11
Bella,2025-06-05,35.6,3.90,3.17
