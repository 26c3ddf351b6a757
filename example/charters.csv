bus,date
106,2027-01-08
101,2027-01-09
