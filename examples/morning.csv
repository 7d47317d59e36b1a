flight,type,stand,on,off
XA1,B789,A2,2027-03-01 06:30,2027-03-01 08:00
XA2,B752,A3L,2027-03-01 08:05,2027-03-01 09:00
XA3,B763,A1,2027-03-01 10:00,2027-03-01 11:30
XA4,A320,,2027-03-01 07:00,2027-03-01 08:30
XA5,E190,A1,2027-03-01 06:00,2027-03-01 07:15
