DUE DATES
bus  miles a day  small                 medium                large
101           96  2027-02-02 by miles   2027-06-03 by months  2027-06-02 by months
102           90  2027-01-12 by months  2027-01-21 by months  2027-01-22 by months
103           95  2027-01-16 by months  2027-03-14 by months  2027-09-14 by months
104           92  2027-01-17 by months  2027-03-17 by months  2027-09-17 by months
105          150  2027-01-09 by miles   2027-02-21 by miles   2027-06-21 by miles
106           83  2027-02-28 by months  2027-06-29 by months  2027-01-05 by months
107          110  2027-02-05 by miles   2027-05-25 by miles   2027-11-05 by miles
108           92  2027-01-18 by months  2027-01-20 by months  2027-07-20 by months
