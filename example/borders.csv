village,neighbor
Birchley,Colder
Colder,Dunwell
Elmstead,Fenwick
Garth,Holme
