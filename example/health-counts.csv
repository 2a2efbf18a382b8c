area,from,to,births
Hill Clinic,2024-01,2024-03,104
Hill Clinic,2024-04,2024-06,103
Lake Clinic,2024-01,2024-03,36
Lake Clinic,2024-04,2024-06,35
Moor Clinic,2024-01,2024-03,75
Moor Clinic,2024-04,2024-06,73
Vale Hospital,2024-01,2024-03,69
Vale Hospital,2024-04,2024-06,68
Mere Clinic,2024-01-01,2024-01-28,14
Mere Clinic,2024-01-29,2024-02-25,13
Mere Clinic,2024-02-26,2024-03-31,18
Mere Clinic,2024-04-01,2024-04-28,14
Mere Clinic,2024-04-29,2024-05-26,14
Mere Clinic,2024-05-27,2024-06-30,17
