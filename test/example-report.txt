            Blocks  Registry  Health
Shortfall        3       249     284
Surplus          2       174     148
Equal            2       153     153
Incomplete       1        45      68
Total            8       621     653

Shortfalls, largest first
1. Block 2 is 22 births short (15.7%): registry 118, health 140
   2024-01 to 2024-03; registry: Northfold; health: Hill Clinic, Lake Clinic
   Late registration? Block 6 has a surplus of 18, and it comes next in Ashby.
2. Block 1 is 9 births short (13.0%): registry 60, health 69
   2024-01 to 2024-03; registry: Eastvale; health: Vale Hospital
   Across a boundary? Block 4 has a surplus of 8, and Garth borders Holme.
3. Block 3 is 4 births short (5.3%): registry 71, health 75
   2024-01 to 2024-03; registry: Southmoor; health: Moor Clinic

Incomplete blocks, not compared
Block 5: 2024-04 to 2024-06; registry: Eastvale; health: Vale Hospital
   registry district Eastvale has no return for 2024-05

All blocks
Block  Period              Registry  Health  Result           Districts / health areas
    1  2024-01 to 2024-03        60      69  shortfall of 9   Eastvale / Vale Hospital
    2  2024-01 to 2024-03       118     140  shortfall of 22  Northfold / Hill Clinic, Lake Clinic
    3  2024-01 to 2024-03        71      75  shortfall of 4   Southmoor / Moor Clinic
    4  2024-01 to 2024-03        53      45  surplus of 8     Westmere / Mere Clinic
    5  2024-04 to 2024-06        45      68  incomplete       Eastvale / Vale Hospital
    6  2024-04 to 2024-06       121     103  surplus of 18    Northfold / Hill Clinic
    7  2024-04 to 2024-06       108     108  equal            Southmoor / Lake Clinic, Moor Clinic
    8  2024-04 to 2024-06        45      45  equal            Westmere / Mere Clinic
