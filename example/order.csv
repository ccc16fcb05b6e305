style,factory,scale,size,width,pairs
Trail,Leon,US,8,D,120
Trail,Leon,US,8.5,D,180
Trail,Leon,US,9,D,240
Trail,Leon,US,9.5,D,240
Trail,Leon,US,10,D,180
Trail,Leon,US,10.5,D,120
Trail,Porto,US,9,2E,60
Trail,Porto,US,9.5,2E,60
Trail,Porto,US,10,2E,48
Trail,Porto,US,10.5,2E,24
Trail,Porto,EU,41,D,100
Trail,Porto,EU,42,D,150
Trail,Porto,EU,43,D,150
Trail,Porto,EU,43.5,D,50
Trail,Porto,EU,44,D,100
