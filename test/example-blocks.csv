block,from,to,status,registry_births,health_births,difference,rank,registry_districts,health_areas,late_surplus_blocks,boundary_surplus_blocks,missing
"1","2024-01-01","2024-03-31","shortfall","60","69","-9","2","Eastvale","Vale Hospital","","4",""
"2","2024-01-01","2024-03-31","shortfall","118","140","-22","1","Northfold","Hill Clinic | Lake Clinic","6","",""
"3","2024-01-01","2024-03-31","shortfall","71","75","-4","3","Southmoor","Moor Clinic","","",""
4,2024-01-01,2024-03-31,surplus,53,45,8,,Westmere,Mere Clinic,,,
5,2024-04-01,2024-06-30,incomplete,45,68,,,Eastvale,Vale Hospital,,,registry district Eastvale has no return for 2024-05
6,2024-04-01,2024-06-30,surplus,121,103,18,,Northfold,Hill Clinic,,,
7,2024-04-01,2024-06-30,equal,108,108,0,,Southmoor,Lake Clinic | Moor Clinic,,,
8,2024-04-01,2024-06-30,equal,45,45,0,,Westmere,Mere Clinic,,,
