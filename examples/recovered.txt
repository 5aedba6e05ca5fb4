Salt as of 2027-01-05 11:00

Shed   At least   At most
north  103.15 t  127.37 t
river   39.98 t   43.02 t

Started again  Uses records            Surveyed since
river          after 2027-01-05 08:00  yes

Route       Shed     Needs  Running total  Verdict
hospital    north  45.00 t        45.00 t  covered
hill-road   north  50.00 t        95.00 t  covered
lake-loop   north  30.00 t       125.00 t  uncertain
bridges     river  25.00 t        25.00 t  covered
farm-roads  river  40.00 t        65.00 t  short

Truck  At least  At most
t12      3.07 t   5.81 t
t30      0.00 t  12.00 t

Bucket of  At least  At most  Weighed
cat          1.40 t   1.57 t  1 load

County               At least   At most
in sheds and trucks  148.34 t  186.06 t
spread on roads       unknown   unknown

These records contradict each other by at least 7.12 t:
  examples/county.txt:15: 2027-01-02 09:30 survey river 35..45t
  examples/county.txt:23: 2027-01-04 07:20 spread t30 7.5t±5%
  examples/county.txt:24: 2027-01-04 07:30 unload t30 river all
  examples/later.txt:1: 2027-01-05 08:00 survey river 15..20t

Correct or remove the record that's wrong. If salt came or went unrecorded,
add a delivery or a loss, with ? for its amount.
