district,village,from,to
Northfold,Ashby,,
Northfold,Birchley,,
Northfold,Colder,,2024-03-31
Southmoor,Colder,2024-04-01,
Southmoor,Dunwell,,
Southmoor,Elmstead,,
Eastvale,Fenwick,,
Eastvale,Garth,,
Westmere,Holme,,
Westmere,Ivybridge,,
