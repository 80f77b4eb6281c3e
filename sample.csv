flock,latitude,longitude,time_zone,start,target,current
Hill Barn,43.07,-89.40,America/Chicago,2027-09-01,16:00,
Fjord Farm,69.65,18.96,Europe/Oslo,2027-10-15,16:00,14:00
