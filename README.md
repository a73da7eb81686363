# When Light Reaches It

A server that finds when sunlight will reach a spot among hills. So far it accepts a planner's map.
