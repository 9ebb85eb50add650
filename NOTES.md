# Notes

## Open questions
None.

## Rules that must always hold
1. A vehicle appears on only one route and direction at a time.
2. A delayed position never moves a vehicle's location backward, at once or at any later position, even across a restart.
3. A stop bypassed on a detour is never counted as served, even if the position that shows the detour arrives late, or a dispatcher confirms the call. A detour counts only where a position shows it.
4. Only a vehicle's own tracker can move it, and only a dispatcher can ask where it is.
5. A position, hold, release or confirmation that got `OK` survives a crash.
6. No gap on a board is over its limit, which README.md gives, however long either vehicle has stood. A timed gap that's within its limit is shown exactly as it was timed, unless it's `unknown`.
7. A gap is `unknown` just when the vehicle was moving at its latest position and wasn't at a terminus, and the one that it follows was seen to pass its place more than 60 seconds after that position.
8. A vehicle never has two open holds, even if dispatchers ask at once. A hold that has ended never reopens, even if the server's clock is put back once that's saved.
9. Advice never overshoots: a vehicle's gap plus its hold is at most the gap behind it less that hold.
10. No hold, release or confirmation changes a vehicle's place or gap. A hold or release changes no stop's wait, and a confirmation changes no alert and no other call.
11. Once a vehicle's direction is settled, and while its positions are on its route and at most ten minutes apart, `HISTORY` skips no stop, in whatever order they arrive.
12. A vehicle that reports from a stop, and is seen to drive on from it along its route within ten minutes, has served it, however often it reports. Rule 3 comes first, so slipping back to a stop that a detour has just bypassed doesn't serve it.

## Other rules
These are the ones that neither SPEC.md nor README.md gives. README.md explains their words.

### Places
- A position within 50 m of a route's line is on it, and one within 30 m of a stop, along the line, is at that stop.
- A vehicle is `unplaced` until it has moved 80 m along a line, which settles its direction. Slipping back by up to 120 m is then taken for GPS error, and it keeps its place.
- If it has drawn away from a stop by the time that it shows its direction, its history has it on that way since it left the stop. The same goes for one that turns at a stop, whose alert then has the time of its first position away from there.
- A vehicle that has just been placed is shown on the pass that its move fits most directly. That's at its first positions, after a silence, after an early turn or on a new route.
- Any vehicle may really be on another pass that its positions fit, and driving on from there raises no alert. That ends once it has gone 80 m the wrong way for that pass, in however many steps. If a later position fits only that pass, the revision has the vehicle there all along, which can add a call or correct its time or direction.
- No stop is counted across a silence of over ten minutes.
- On a road that its routes share, a vehicle keeps its route, or else takes its preferred one. It changes route when two positions in a row fit only another that it may work. Both are off its own line, or else they go along it the wrong way.

### Detours and calls
- A vehicle on a detour is shown where it left its route. After 30 minutes it leaves the board.
- A detour bypasses every stop between the last position on the route and the first one back on it. An early turnaround bypasses the far end, both ways.
- One position ends a detour if it's further on in the same direction, and otherwise the vehicle has to move 80 m along the line. If the line passes there more than once, it keeps that place and serves no stop until it has moved 80 m. A stop where it stood is then counted, on the side that it drives.
- If it then turns out to have come back on another pass, the stops up to there are `bypassed` too, and can't be confirmed. Where it could as well have driven there, no alert is raised or counts them.
- A position on the line over 500 m behind where the vehicle left it is still part of the detour, if the next one is beyond where it left.
- A stop that the vehicle could have cut off unseen, such as one where the line doubles back or one up a spur, is `unconfirmed`, and goes on waiting unless a dispatcher confirms the call.
- Each route and direction has its own wait at a shared stop.

### Delayed positions
- A delayed position has up to 500 later ones placed again. Revising earlier ones has no such limit.
- At each new position, a vehicle's location takes up a correction only if it was `unplaced`, or if the corrected place is on the same route as its last location, and is level with that or up to half a lap ahead. A vehicle on a detour counts as being where it left its route. Otherwise it's placed from its last location and the new position alone.
- A position that would take over 130 km/h never moves a vehicle that's shown on its route. If a correction has that vehicle off the route, the position still goes into its history, and the reply is `late`, not `too_fast`.
- Gaps and turns at one spot are timed from the corrected history. While that disagrees with a vehicle's location, the gap behind the vehicle may be an estimate, and it counts as having come to its spot at its latest position.

### The board
- An even gap is the time for a lap at the usual speed, divided by the vehicles on the route, whether or not their gaps are known. Under a quarter of that is `bunched`, and over one and a half times it is a `long_gap`. A vehicle within 100 m of a terminus is never `bunched`.
- A vehicle that's still at a quiet one's place hasn't yet passed it. With only two on the route, a quiet one that keeps its lead follows the one that passed it, so that gap can be `unknown` too.
- A moving vehicle stays ahead of one that reached the same spot later, even if that one has since reported from further on in the same direction. It doesn't if a third vehicle on the route is between them and seems to be ahead of it, since no order then fits all three.

### Holds
- A hold's minutes are written in digits alone, so `2.0` and `+2` are `bad_minutes`.
- A position counts towards `stood_min` if the vehicle's history has it on its route at that stop, in that direction.
- A stop's outcome is in a hold's span if the time that `HISTORY` gives it is, counting both ends. A lapsed hold's span ends 30 minutes after it was given.
- A hold ends by what the server learns first. A position that arrives after it was released or lapsed can correct `stood_min`, but not the state.
- A lapse is saved before `HOLDS` shows it. If the disk refuses that, `HOLDS` still shows it, and it's saved later. Only if the clock is put back before then can that hold be seen open again.

### Confirmations
- `CONFIRM` looks only at the last row with that direction and stop, on any route. If that was bypassed on a detour, it gives `no_call`, and doesn't go back to an earlier lap. With no stop, it's an unknown command.
- A confirmation stays with its call, on its route, between the two positions that showed it. Where a later position revised the second, that one counts as the second. If delayed positions show several calls there, it's for the nearest in time, and the later of two that are as near.
- If they move the first of those positions on past the stop, by up to half a lap, it's for the call that the vehicle had just made there. It's never for a call after the two positions.
- A confirmation counts for nothing while the history has no such call, or has it as bypassed on a detour. It counts again if more positions bring the call back.
- Confirming a row that's `served` is saved too, so it stands if a delayed position puts that call in doubt.

### What's kept
- Positions, holds and confirmations are removed after four hours, but each vehicle's last location is kept. The data folder's files may hold a removed one for another day.
