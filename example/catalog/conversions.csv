from_scale,from_size,to_scale,to_size
EU,41,US,8
EU,42,US,8.5
EU,42.5,US,9
EU,43,US,9.5
EU,44,US,10
