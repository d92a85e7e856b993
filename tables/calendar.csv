first_day,last_day,leap_years,modern_first_day
1500-01-01,1700-02-28,julian,1500-01-10
1700-03-01,1712-02-30,julian,1700-03-11
1712-03-01,1753-02-17,julian,1712-03-12
1753-03-01,2099-12-31,gregorian,1753-03-01
