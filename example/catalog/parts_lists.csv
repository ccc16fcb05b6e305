style,position,first_size,last_size,widths,part
Trail,last,8,8,D,LAST-8-D
Trail,last,8.5,8.5,D,LAST-8.5-D
Trail,last,9,9,D,LAST-9-D
Trail,last,9.5,9.5,D,LAST-9.5-D
Trail,last,10,10,D,LAST-10-D
Trail,last,10.5,10.5,D,LAST-10.5-D
Trail,last,8,8,2E,LAST-8-2E
Trail,last,8.5,8.5,2E,LAST-8.5-2E
Trail,last,9,9,2E,LAST-9-2E
Trail,last,9.5,9.5,2E,LAST-9.5-2E
Trail,last,10,10,2E,LAST-10-2E
Trail,last,10.5,10.5,2E,LAST-10.5-2E
Trail,outsole,8,8.5,*,SOLE-8
Trail,outsole,9,9.5,*,SOLE-9
Trail,outsole,10,10.5,*,SOLE-10
Trail,insole,8,9,*,INSOLE-S
Trail,insole,9.5,10.5,D,INSOLE-L
Trail,shank,10,10.5,*,SHANK
