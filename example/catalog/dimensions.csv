part,dimension,mm
LAST-8-D,length,268
LAST-8.5-D,length,272.2
LAST-9-D,length,276.4
LAST-9.5-D,length,280.6
LAST-10-D,length,284.8
LAST-10.5-D,length,289
LAST-8-2E,length,268
LAST-8.5-2E,length,272.2
LAST-9-2E,length,276.4
LAST-9.5-2E,length,280.6
LAST-10-2E,length,284.8
LAST-10.5-2E,length,289
SOLE-8,cavity_length,273
SOLE-9,cavity_length,279.5
SOLE-10,cavity_length,289.8
INSOLE-S,length,267
INSOLE-L,length,279.6
