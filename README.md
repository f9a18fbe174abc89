# reroute
A Stet package that keeps each node's distance and next step toward the nearest goal, as edges change.
