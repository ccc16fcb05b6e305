factory,tools
Porto,MOLD-8;MOLD-9;MOLD-10;DIE-S;DIE-L
Porto,LAST-8-D;LAST-8.5-D;LAST-9-D;LAST-9.5-D;LAST-10-D;LAST-10.5-D
Porto,LAST-8-2E;LAST-8.5-2E;LAST-9-2E;LAST-9.5-2E;LAST-10-2E;LAST-10.5-2E
Leon,MOLD-8;MOLD-9;DIE-S;DIE-L
Leon,LAST-8-D;LAST-8.5-D;LAST-9-D;LAST-9.5-D
