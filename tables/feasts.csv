name,falls_on,days,sundays,until,kept_on_sunday_from
New Year,01-01,1,after,Epiphany,
Epiphany,01-06,1,after,Septuagesima,
Conversion of St Paul,01-25,1,,,
Candlemas,02-02,1,,,1772
St Matthias,02-24 or 02-25 in leap years,1,,,
Annunciation,03-25,1,,,
Septuagesima,easter-63,1,,,
Sexagesima,easter-56,1,,,
Quinquagesima,easter-49,1,,,
Ash Wednesday,easter-46,1,,,
Quadragesima,easter-42,1,of,Easter,
Reminiscere,easter-35,1,,,
Oculi,easter-28,1,,,
Laetare,easter-21,1,,,
Judica,easter-14,1,,,
Palm Sunday,easter-7,1,,,
Maundy Thursday,easter-3,1,,,
Good Friday,easter-2,1,,,
Easter,easter,4,after,Pentecost,
Quasimodogeniti,easter+7,1,,,
Misericordia,easter+14,1,,,
Jubilate,easter+21,1,,,
Cantate,easter+28,1,,,
Rogate,easter+35,1,,,
Ascension,easter+39,1,after,Pentecost,
Exaudi,easter+42,1,,,
Pentecost,easter+49,4,after,Advent,
Trinity,easter+56,1,after,Advent,
St Philip and St James,05-01,1,,,
St John the Baptist,06-24,1,,,
St Peter and St Paul,06-29,1,,,
Visitation,07-02,1,,,1772
St James,07-25,1,,,
St Lawrence,08-10,1,,,
St Bartholomew,08-24,1,,,
St Matthew,09-21,1,,,
Michaelmas,09-29,1,,,1772
St Simon and St Jude,10-28,1,,,
All Saints,11-01,1,,,1772
Martinmas,11-11,1,,,
Advent,sunday from 11-27,1,of,Christmas,
St Andrew,11-30,1,,,
St Thomas,12-21,1,,,
Christmas,12-25,4,after,end of year,
St Stephen,12-26,1,,,
St John the Evangelist,12-27,1,,,
Holy Innocents,12-28,1,,,
