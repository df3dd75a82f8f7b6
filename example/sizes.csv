size,count,promised_g,from_g,below_g,price
42,42,3300,72,88,6.10
39,39,3450,80,97,8.20
36,36,3550,88,108,9.60
33,33,3550,97,118,10.40
30,30,3550,107,130,11.00
27,27,3550,119,142,11.30
25,25,3550,130,156,11.30
22,22,3550,146,185,10.80
