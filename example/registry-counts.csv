district,month,births
Northfold,2024-01,41
Northfold,2024-02,39
Northfold,2024-03,38
Northfold,2024-04,44
Northfold,2024-05,40
Northfold,2024-06,37
Southmoor,2024-01,24
Southmoor,2024-02,26
Southmoor,2024-03,21
Southmoor,2024-04,35
Southmoor,2024-05,36
Southmoor,2024-06,37
Eastvale,2024-01,20
Eastvale,2024-02,19
Eastvale,2024-03,21
Eastvale,2024-04,22
Eastvale,2024-06,23
Westmere,2024-01,17
Westmere,2024-02,18
Westmere,2024-03,18
Westmere,2024-04,15
Westmere,2024-05,16
Westmere,2024-06,14
