08:02 104
08:10 106
08:10 101
08:17 107
08:25 102
08:41 103
09:12 108
09:30 done
