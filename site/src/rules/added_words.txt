asked bigger birds books bugs colors computer dishes doing drops easier eating email friends hands
hints keys kids looking makes older played playing really rings running runs says stars things trees
uses using words xenon xylem years yesterday yours zones
