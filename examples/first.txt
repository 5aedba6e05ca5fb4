shed north capacity 200t
truck t12 capacity 12t
loader cat bucket 1..2t

route hospital from north needs 45t
route hill-road from north needs 40t
route lake-loop from north needs 30t

2027-01-04 06:00 survey north 100t±10%
2027-01-04 06:00 survey t12 empty
2027-01-04 07:00 load north t12 6±5% buckets by cat 9t±40lb
2027-01-04 08:30 spread t12 7..8t
