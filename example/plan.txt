PIT PLAN, Thu 2027-01-07 to Wed 2027-01-20
  8 buses, 7 inspections, 0 short mornings

BUSES TO PARK
  106  from Thu 2027-01-07  until its inspection on Mon 2027-01-11  large due 2027-01-05 by months
  105  from Sun 2027-01-10  until its inspection on Tue 2027-01-12  small due 2027-01-09 by miles

DAILY LIST
Thu 2027-01-07  pit 8 of 8 h, 6 ready for 6 needed
  101  large  8 h  OVERDUE  large due 2027-01-02 by months
  106  PARK        OVERDUE  large due 2027-01-05 by months
Fri 2027-01-08  pit 0 of 6 h, 7 ready for 7 needed
  106  PARK    OVERDUE  large due 2027-01-05 by months
Sat 2027-01-09  pit closed, 7 ready for 4 needed
  106  PARK    OVERDUE  large due 2027-01-05 by months
Sun 2027-01-10  pit closed, 6 ready for 3 needed
  105  PARK    OVERDUE  small due 2027-01-09 by miles
  106  PARK    OVERDUE  large due 2027-01-05 by months
Mon 2027-01-11  pit 8 of 8 h, 6 ready for 6 needed
  106  large  8 h  OVERDUE  large due 2027-01-05 by months
  105  PARK        OVERDUE  small due 2027-01-09 by miles
Tue 2027-01-12  pit 4 of 8 h, 6 ready for 6 needed
  102  small  2 h  on the day  small due 2027-01-12 by months
  105  small  2 h  OVERDUE     small due 2027-01-09 by miles
Wed 2027-01-13  pit 0 of 8 h, 8 ready for 6 needed
Thu 2027-01-14  pit 4 of 8 h, 6 ready for 6 needed
  103  small  2 h  2 days early  small due 2027-01-16 by months
  104  small  2 h  3 days early  small due 2027-01-17 by months
Fri 2027-01-15  pit 4.5 of 6 h, 7 ready for 7 needed
  108  medium  4.5 h  3 days early  small due 2027-01-18 by months, with medium due 2027-01-20 by months
Sat 2027-01-16  pit closed, 8 ready for 4 needed
Sun 2027-01-17  pit closed, 8 ready for 3 needed
Mon 2027-01-18  pit closed, 8 ready for 3 needed
Tue 2027-01-19  pit 0 of 8 h, 8 ready for 6 needed
Wed 2027-01-20  pit 0 of 8 h, 8 ready for 6 needed

DUE DATES
  bus  miles a day  small                 medium                large
  101           96  2027-02-02 by miles   2027-06-03 by months  2027-01-02 by months
  102           90  2027-01-12 by months  2027-01-21 by months  2027-01-22 by months
  103           95  2027-01-16 by months  2027-03-14 by months  2027-09-14 by months
  104           92  2027-01-17 by months  2027-03-17 by months  2027-09-17 by months
  105          150  2027-01-09 by miles   2027-02-21 by miles   2027-06-21 by miles
  106           83  2027-02-28 by months  2027-06-29 by months  2027-01-05 by months
  107          110  2027-02-05 by miles   2027-05-25 by miles   2027-11-05 by miles
  108           92  2027-01-18 by months  2027-01-20 by months  2027-07-20 by months
