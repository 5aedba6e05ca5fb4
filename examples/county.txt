shed north capacity 900t
shed river capacity 300t
truck t12 capacity 12t
truck t30 capacity 12t
loader cat bucket 1.2..1.8t

route hospital from north needs 45t
route hill-road from north needs 50t
route lake-loop from north needs 30t
route bridges from river needs 25t
route farm-roads from river needs 40t

2027-01-02 08:00 survey north 110t±10%
2027-01-02 08:00 survey t12 empty
2027-01-02 09:30 survey river 35..45t
2027-01-02 09:30 survey t30 empty
2027-01-03 10:15 delivery north 24.6t±40lb

2027-01-04 04:10 load north t12 6±5% buckets by cat 8.9t±40lb  # it crossed the scale
2027-01-04 04:25 load river t30 8..10t
2027-01-04 06:40 spread t12 all
2027-01-04 06:55 load north t12 7±5% buckets by cat
2027-01-04 07:20 spread t30 7.5t±5%
2027-01-04 07:30 unload t30 river all
2027-01-04 09:05 spread t12 6t±5%
