roll,start,end,recipe,lane,bare,wet_coat,dry_coat,grade
101,0.00,10.00,0,0,41.5,300.0,180.0,good
101,0.00,10.00,0,1,41.5,300.0,180.0,good
101,10.00,20.00,0,0,42.8,300.0,180.0,good
101,10.00,20.00,0,1,42.8,300.0,180.0,good
101,20.00,30.00,0,0,41.0,300.0,180.0,good
101,20.00,30.00,0,1,41.0,320.0,192.0,out_of_limits
101,30.00,40.00,0,0,38.1,300.0,180.0,good
101,30.00,40.00,0,1,38.1,300.0,180.0,good
101,40.00,45.00,0,0,37.0,300.0,180.0,splice
101,40.00,45.00,0,1,37.0,300.0,180.0,splice
102,0.00,10.00,0,0,38.1,300.0,180.0,splice
102,0.00,10.00,0,1,38.1,300.0,180.0,splice
102,10.00,20.00,0,0,41.1,300.0,180.0,good
102,10.00,20.00,0,1,41.1,300.0,180.0,good
102,20.00,30.00,0,0,42.8,300.0,,missing_gauge
102,20.00,30.00,0,1,42.8,300.0,180.0,good
102,30.00,40.00,0,0,41.5,300.0,180.0,good
102,30.00,40.00,0,1,41.5,300.0,180.0,good
102,40.00,50.00,0,0,38.5,300.0,180.0,good
102,40.00,50.00,0,1,38.5,300.0,180.0,good
102,50.00,55.01,0,0,37.1,300.0,180.0,good
102,50.00,55.01,0,1,37.1,300.0,180.0,good
102,55.01,65.01,7,0,37.8,315.0,189.0,changeover
102,55.01,65.01,7,1,37.8,0.3,0.0,unused
102,65.01,75.01,7,0,40.6,315.0,189.0,good
102,65.01,75.01,7,1,40.6,0.0,0.0,unused
102,75.01,85.01,7,0,42.8,315.0,189.0,good
102,75.01,85.01,7,1,42.8,0.0,0.0,unused
102,85.01,95.01,7,0,41.9,315.0,,missing_gauge
102,85.01,95.01,7,1,41.9,0.0,,unused
102,95.01,105.01,7,0,38.9,315.0,,missing_gauge
102,95.01,105.01,7,1,38.9,0.0,,unused
102,105.01,115.01,7,0,37.2,315.0,,missing_gauge
102,105.01,115.01,7,1,37.2,0.0,,unused
102,115.01,125.01,7,0,38.6,315.0,,missing_gauge
102,115.01,125.01,7,1,38.6,0.0,,unused
102,125.01,135.01,7,0,41.6,315.0,,missing_gauge
102,125.01,135.01,7,1,41.6,0.0,,unused
102,135.01,145.01,7,0,42.8,315.0,,missing_gauge
102,135.01,145.01,7,1,42.8,0.0,,unused
102,145.01,155.01,7,0,40.9,315.0,,missing_gauge
102,145.01,155.01,7,1,40.9,0.0,,unused
102,155.01,165.01,7,0,38.0,315.0,,missing_gauge
102,155.01,165.01,7,1,38.0,0.0,,unused
102,165.01,175.01,7,0,,,,missing_gauge
102,165.01,175.01,7,1,,,,unused
102,175.01,178.01,7,0,,,,missing_gauge
102,175.01,178.01,7,1,,,,unused
