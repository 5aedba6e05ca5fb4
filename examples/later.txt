2027-01-05 08:00 survey river 15..20t
2027-01-05 09:00 survey river 16..19t
2027-01-05 11:00 delivery river 24t±40lb
