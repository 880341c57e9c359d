contract,month,product,team,revenue
R-2,2027-11,software,Platform,6666.66
R-2,2027-11,support,Care,1333.33
R-2,2027-11,training,Education,10000.00
R-2,2027-12,software,Platform,6666.67
R-2,2027-12,support,Care,1333.33
R-2,2028-01,software,Platform,6666.67
R-2,2028-01,support,Care,1333.34
R-2,2028-03,training,Education,20000.00
R-1,2027-02,software,Platform,83.33
R-1,2027-03,software,Platform,83.33
R-1,2027-04,software,Platform,83.34
R-1,2027-05,software,Platform,83.33
R-1,2027-06,software,Platform,83.33
R-1,2027-07,software,Platform,83.34
R-1,2027-08,software,Platform,83.33
R-1,2027-09,software,Platform,83.33
R-1,2027-10,software,Platform,83.34
R-1,2027-11,software,Platform,83.33
R-1,2027-12,software,Platform,83.33
R-1,2028-01,software,Platform,83.34
