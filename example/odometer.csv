bus,date,odometer
101,2027-01-06,138950
102,2027-01-06,232850
103,2027-01-06,98900
104,2027-01-06,162700
105,2027-01-06,74900
106,2027-01-06,270400
107,2027-01-06,2840
108,2027-01-06,192500
