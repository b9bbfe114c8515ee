522 6 1:4210 2:960 21:38
522 6 2:1475 1:3890
523 6
573 6 1:12040 2:310 3:2200 5:7350 6:95 8:41 9:160
