cow,calved,dried_off
Bella,2024-01-20,2024-12-10
Bella,2025-02-08,
Clover,2024-03-02,2024-11-25
Daisy,2024-02-11,2024-12-20
Fern,2025-05-28,
