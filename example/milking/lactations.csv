cow,calved,dried_off
Bella,2023-05-01,2024-03-05
Bella,2024-06-01,
Clover,2023-09-01,2024-07-01
Clover,2024-09-20,
Daisy,2023-11-20,2024-10-04
Elsa,2023-12-19,
Fern,2023-03-01,2023-12-30
Fern,2024-03-13,
Gwen,2024-01-10,2024-09-05
