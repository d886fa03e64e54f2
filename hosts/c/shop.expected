07:00  wax parang
07:00  wax truntum
07:00  wax kawung
08:30  mix a bath of indigo
08:30  dip parang
08:30  dip kawung
08:50  dry parang
08:50  dry kawung
09:00  dip truntum
09:20  dry truntum
09:30  the dyer approves parang
09:30  the dyer wants another dip for kawung
09:30  wax parang
09:30  dip kawung
09:40  the rain begins
10:00  the dyer approves truntum
10:00  boil truntum
10:45  the rain ends
10:45  dry kawung
11:25  the dyer approves kawung
11:25  boil kawung
13:30  mix a bath of soga
13:30  dip parang
13:50  dry parang
14:30  the dyer approves parang
14:30  boil parang
