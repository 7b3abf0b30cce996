# nearmiss
Finds when things that move along timed paths come too close.
