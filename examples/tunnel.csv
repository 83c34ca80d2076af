trip,region,time,latitude,longitude
a,jakarta,2027-01-04T08:00:00+07:00,-6.2000,106.8167
a,jakarta,2027-01-04T08:00:30+07:00,-6.1970,106.8167
a,jakarta,2027-01-04T08:10:30+07:00,-6.1600,106.8167
