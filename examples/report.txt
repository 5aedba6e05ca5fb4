Salt as of 2027-01-04 09:05

Shed   At least   At most
north  103.15 t  127.37 t
river   27.12 t   37.88 t

Route       Shed     Needs  Running total  Verdict
hospital    north  45.00 t        45.00 t  covered
hill-road   north  50.00 t        95.00 t  covered
lake-loop   north  30.00 t       125.00 t  uncertain
bridges     river  25.00 t        25.00 t  covered
farm-roads  river  40.00 t        65.00 t  short

Truck  At least  At most
t12      3.07 t   5.81 t
t30      0.00 t   0.00 t

Bucket of  At least  At most  Weighed
cat          1.40 t   1.57 t  1 load

County               At least   At most
in sheds and trucks  135.48 t  168.92 t
spread on roads       21.70 t   23.10 t
