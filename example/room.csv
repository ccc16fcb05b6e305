factory,pairs
Porto,200
