style,scale,widths,required,optional
Trail,US,D;2E,last;outsole;insole,shank
