part,mold,other_tools
LAST-8-D,,LAST-8-D
LAST-8.5-D,,LAST-8.5-D
LAST-9-D,,LAST-9-D
LAST-9.5-D,,LAST-9.5-D
LAST-10-D,,LAST-10-D
LAST-10.5-D,,LAST-10.5-D
LAST-8-2E,,LAST-8-2E
LAST-8.5-2E,,LAST-8.5-2E
LAST-9-2E,,LAST-9-2E
LAST-9.5-2E,,LAST-9.5-2E
LAST-10-2E,,LAST-10-2E
LAST-10.5-2E,,LAST-10.5-2E
SOLE-8,MOLD-8,
SOLE-9,MOLD-9,
SOLE-10,MOLD-10,
INSOLE-S,,DIE-S
INSOLE-L,,DIE-L
SHANK,,
