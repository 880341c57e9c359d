product        low    median      high  based on
software    950.00  1,000.00  1,050.00  5 sales
support     190.00    200.00    210.00  5 sales
training  1,800.00  2,000.00  2,200.00  the policy's estimate

bundle               usual discount  agreeing sales  supported
software + support              20%          4 of 5  yes
software + training      14.285714%          1 of 1  no
