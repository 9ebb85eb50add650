# Notes

## Open questions
- **What about a detour that no position shows?** A vehicle can leave its route and come back between two positions. Where the route loops or doubles back round a stop, that stop isn't counted without a position to show for it. On a plain stretch of road it is counted, since otherwise sparse positions would count almost nothing. Trackers that report more often narrow this gap.
- **Which route is a vehicle on where its routes share a road?** Positions can't tell. It stays on the route that it was on, or else takes the first that the fleet file lists for it, until the roads part.

## Rules that must always hold
1. A vehicle appears on only one route and direction at a time.
2. A delayed position never moves a vehicle's current location backward, even across a restart.
3. A stop bypassed on a detour is never counted as served, even if the position that shows the detour arrives late.
4. Only a vehicle's own tracker can move it, and only a dispatcher can see where it is.
5. A position that was acknowledged isn't lost in a crash.
