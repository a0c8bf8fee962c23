cow,date,milk_kg,fat_pct,protein_pct
Bella,2023-05-01,28,4.6,3
Bella,2023-06-30,36,3.7,3
Bella,2023-08-30,32,3.8,3
Bella,2023-10-30,27,4,3
Bella,2023-12-30,22,4.3,3
Bella,2024-02-29,17,4.6,3
Bella,2024-06-20,35.5,4.1,3.2
Bella,2024-08-19,38.2,3.6,3
Bella,2024-10-18,33.4,3.7,3.1
Clover,2023-09-01,24,4.5,3.3
Clover,2023-10-31,30,3.9,3.3
Clover,2023-12-31,27,4,3.3
Clover,2024-03-01,23,4.2,3.3
Clover,2024-05-01,19,4.4,3.3
Clover,2024-07-01,15,4.7,3.3
Clover,2024-10-18,31,4.2,3.2
Daisy,2023-11-20,30,4.2,3
Daisy,2024-01-19,40,3.4,3
Daisy,2024-03-20,35,3.5,3
Daisy,2024-05-20,30,3.7,3
Daisy,2024-07-20,24,3.9,3
Daisy,2024-09-19,18,4.2,3
Elsa,2023-12-19,20,5.8,3.8
Elsa,2024-02-17,26,5.2,3.8
Elsa,2024-04-18,24,5.3,3.8
Elsa,2024-06-18,21,5.5,3.8
Elsa,2024-08-18,18,5.8,3.8
Elsa,2024-10-18,14,6.1,3.8
Elsa,2024-09-17,16.5,6,3.9
Fern,2023-03-01,22,4,3
Fern,2023-04-30,29,4,3
Fern,2023-06-30,26,4,3
Fern,2023-08-30,22,4,3
Fern,2023-10-30,18,4,3
Fern,2023-12-30,13,4,3
Fern,2024-04-21,27,5.1,3.6
Fern,2024-06-20,25,5.2,3.7
Fern,2024-08-19,22,5.4,3.8
Fern,2024-10-18,18.5,5.6,3.9
Gwen,2024-01-19,25,4,3
Gwen,2024-03-19,27,4,3
Gwen,2024-05-18,21,4,3
Gwen,2024-07-17,14,4,3
