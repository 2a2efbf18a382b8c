area,village,from,to
Hill Clinic,Ashby,,
Hill Clinic,Birchley,,
Lake Clinic,Colder,,
Moor Clinic,Dunwell,,
Moor Clinic,Elmstead,,
Vale Hospital,Fenwick,,
Vale Hospital,Garth,,
Mere Clinic,Holme,,
Mere Clinic,Ivybridge,,
