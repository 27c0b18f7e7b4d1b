roll,start,end,lane,bare,wet_coat,dry_coat,grade
101,0.00,10.00,0,41.5,300.0,180.0,good
101,0.00,10.00,1,41.5,300.0,180.0,good
101,10.00,20.00,0,42.8,300.0,180.0,good
101,10.00,20.00,1,42.8,300.0,180.0,good
101,20.00,30.00,0,41.0,300.0,180.0,good
101,20.00,30.00,1,41.0,320.0,192.0,out_of_limits
101,30.00,40.00,0,38.1,300.0,180.0,good
101,30.00,40.00,1,38.1,300.0,180.0,good
101,40.00,45.00,0,37.0,300.0,180.0,splice
101,40.00,45.00,1,37.0,300.0,180.0,splice
102,0.00,10.00,0,38.1,300.0,180.0,splice
102,0.00,10.00,1,38.1,300.0,180.0,splice
102,10.00,20.00,0,41.1,300.0,180.0,good
102,10.00,20.00,1,41.1,300.0,180.0,good
102,20.00,30.00,0,42.8,300.0,,missing_gauge
102,20.00,30.00,1,42.8,300.0,180.0,good
102,30.00,40.00,0,41.5,300.0,180.0,good
102,30.00,40.00,1,41.5,300.0,180.0,good
102,40.00,50.00,0,38.5,300.0,,missing_gauge
102,40.00,50.00,1,38.5,300.0,,missing_gauge
102,50.00,60.00,0,37.2,300.0,,missing_gauge
102,50.00,60.00,1,37.2,300.0,,missing_gauge
102,60.00,70.00,0,39.0,300.0,,missing_gauge
102,60.00,70.00,1,39.0,300.0,,missing_gauge
102,70.00,80.00,0,42.0,300.0,,missing_gauge
102,70.00,80.00,1,42.0,300.0,,missing_gauge
102,80.00,90.00,0,42.7,300.0,,missing_gauge
102,80.00,90.00,1,42.7,300.0,,missing_gauge
102,90.00,100.00,0,40.4,300.0,,missing_gauge
102,90.00,100.00,1,40.4,300.0,,missing_gauge
102,100.00,110.00,0,37.7,300.0,,missing_gauge
102,100.00,110.00,1,37.7,300.0,,missing_gauge
102,110.00,120.00,0,37.5,300.0,,missing_gauge
102,110.00,120.00,1,37.5,300.0,,missing_gauge
102,120.00,130.00,0,40.1,,,missing_gauge
102,120.00,130.00,1,40.1,,,missing_gauge
102,130.00,138.01,0,,,,missing_gauge
102,130.00,138.01,1,,,,missing_gauge
