sale,date,product,quantity,amount
S-01,2026-01-14,software,40,42000.00
S-02,2026-02-03,software,120,114000.00
S-03,2026-04-22,software,75,75000.00
S-04,2026-07-09,software,10,12500.00
S-05,2026-09-30,software,300,210000.00
S-06,2026-01-28,support,60,12000.00
S-07,2026-03-17,support,25,5250.00
S-08,2026-05-05,support,200,38000.00
S-09,2026-08-19,support,15,3600.00
S-10,2026-11-02,support,90,15300.00
S-11,2026-06-11,training,3,6300.00
S-12,2026-02-20,software,50,40000.00
S-12,2026-02-20,support,50,8000.00
S-13,2026-04-08,software,80,77760.00
S-13,2026-04-08,support,80,0.00
S-14,2026-08-27,software,150,112200.00
S-14,2026-08-27,support,150,30000.00
S-15,2026-10-15,software,30,24000.00
S-15,2026-10-15,support,25,4000.00
S-16,2026-12-04,software,20,20000.00
S-16,2026-12-04,support,20,4000.00
S-17,2026-05-26,software,60,60000.00
S-17,2026-05-26,training,5,0.00
