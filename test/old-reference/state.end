
3283890081 7474 18 2 4360
