09:00 request 4
10:15 return 101 107
10:20 done
