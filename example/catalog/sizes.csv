scale,sizes
US,8;8.5;9;9.5;10;10.5
EU,41;42;42.5;43;43.5;44
