# Too few jurors are in the room for this until dept-4 returns some.
09:00 request 4
11:05 return 107
11:30 done
