# Reviews

## 2027-01-07, at b6f5557
I ran the built server on real sockets, and found five bugs. The first two lose calls without warning, in everyday driving.

I sent 3,750 made-up journeys with noisy and delayed positions, on a two-way road, a spur, a loop with a stem, a one-way pair and a figure of eight, and compared `HISTORY` with what was really driven. I also tried strangers, malformed lines and datagrams, odd stop names, 20 dispatchers at once, a kill and a restart, two servers on one folder, data files cut short, changed routes and fleets, a quiet vehicle, and 40 vehicles parked for four hours. Nothing panicked or was slow, and no stop was served across a detour that a position showed.

Route R is the ticket's: 6 km `out` and 6 km `back` on one road, at a usual 20 km/h, with stops S0 to S5000 and `Far End`. Places are metres along the road, and times are seconds. "The turn" is V at 4600 at -360, 5600 at -180, and 5400 at 0.

### 1. A delayed position loses a confirmed call
- **Input:** The turn, and `CONFIRM V back Far End`, which gives `served` at -108. Then a delayed position has V at 5700 at -54, just where a steady 20 km/h puts it on its way back.
- **Right answer:** Back Far End is still `served`. The ticket and README.md say that a confirmation stands when delayed positions correct its call's time, and this one shows no detour.
- **What it did:** Both Far End rows left `HISTORY`, and `STOPS` went from `1.8 V R back Far End` to `- - R back Far End`. There was no alert. Confirming again gave `ERR no_call`, and neither a newer position nor a restart brought the row back.
- **How often:** 88 of 569 confirmed calls, on a 6 km two-way road at the usual speed, with positions 20 to 90 seconds apart and two in five delayed.

### 2. A call at a terminus often gets no row, so CONFIRM refuses it or serves another lap's
- **Input:** V at 4600 at -360, 5600 at -180, 5700 at -54, and 5400 at 0, in that order. This is a steady 20 km/h, by way of Far End.
- **Right answer:** Out and back Far End are `unconfirmed`, and can be confirmed. NOTES.md says so of a terminus that could have been cut off unseen, and it's the case that the ticket is for.
- **What it did:** `FLEET` has V on `back`, but `HISTORY` has only out S5000, and there's no alert. `CONFIRM V back Far End` gives `ERR no_call`.
  - If V drove the lap before as in the ticket's case 6, it gives `OK`, and makes that lap's call at -2268 `served`. `STOPS` shows `37.8 V R back Far End`, and it can't be taken back.
  - In case 7, add V at 5700 at 126. The hold is then `missed`, and can't be confirmed.
  - A stop up a spur goes the same way. With a 1,000 m spur at 3000, send 2600 at -500, 200 m up the spur at -392, 400 m up it at -140, and 3200 at -32. The stop at its end has no row.
  - So does a turn after a detour: 3600 at -720, 4600 at -540, 400 m beside 5100 at -360, 5600 at -180, and 4900 at 0. Far End is neither `bypassed` nor `unconfirmed`.
- **How often:** 80 of 463 calls at a terminus, on the same journeys as in bug 1.

### 3. After a vehicle is given another route, one delayed position erases its earlier service
- **Input:** The fleet file gives V only R. V is at 500 at -900, and 1000 m further every 180 seconds, up to 5500 at 0. Confirm out S4000. Restart with V given only Q, a route on another road, and the same routes file. `HISTORY` still has S1000 to S5000 `served`. Then a delayed position has V at 2000 at -630, which agrees with the rest.
- **Right answer:** Those five calls stay. They were made, and only changed routes or age are said to remove history.
- **What it did:** It replied `late`. S2000 to S5000 left `HISTORY`, the confirmed one too, and `STOPS` shows `-` for each.

### 4. A vehicle that's first placed just after a terminus is reported for turning early
- **Input:** V's first positions are 5500 at -360, 5700 at -216, and 5400 at -162. This is a steady 20 km/h, by way of Far End.
- **Right answer:** No alert, and Far End `unconfirmed`. If V was also at 4500 at -540, the same three positions raise no alert.
- **What it did:** `ALERTS` has `turnaround R out 5.7 2`, and both Far End rows are `bypassed`.

### 5. A vehicle that turns at a stop is said to bypass it, if it reports as it pulls away
- **Input:** V at 2500 at -270, 3000 at -180, 3000 at -60, 2950 at -45, and 2700 at 0.
- **Right answer:** Back S3000 is `served`. V stood there for two minutes and left in that direction, and without the position at 2950 it's `served` at -60.
- **What it did:** Back S3000 is `bypassed`, the alert counts seven stops and not six, and `STOPS` has `- - R back S3000`.

### For the owner to decide
Each of these is as README.md or NOTES.md says, but could hurt.
- **One position 60 m beside a terminus takes back a confirmation for good.** After the ticket's case 1, a delayed position there at -108 makes both Far End rows `bypassed`, with a `detour` and a `turnaround`, and `CONFIRM` gives `no_call`. A GPS error or a yard beside the road would do that.
- **A stop that the vehicle can't have reached can be confirmed.** After 1500 at -360, 2500 at -180 and 1500 at 0, `CONFIRM V back Far End` gives that stop a wait of 3.0 minutes. So a mistyped vehicle hides a long wait, and can't be undone.
- **Any change to the routes removes all history, holds and confirmations,** even one of `usual_kmh` from 20 to 19.
- **A detour between two positions is counted as service.** With only 1500 at -540 and 4500 at 0, three stops are `served`, whichever way V went.
- **A jam halves a gap.** Two vehicles 500 m apart at 2.5 km/h are 12 minutes apart. The board shows `~6.0`, and `ADVICE` works from that.
- **With a terminus's two stops drawn 10 m apart,** 10 m of GPS error ended a five-minute hold there as `served`.
- **One tracker can slow the rest.** A parked vehicle's 2,000 positions, sent newest first, took 3.8 seconds to save.

## 2027-01-07, second review, at 71629ef
I looked where the review above didn't, again with the built server on real sockets, and found three more bugs. Each loses rows of `HISTORY` without warning. The first happens in everyday driving. Route R, places and times are as above.

I compared `BOARD`'s places and gaps with made-up fleets on six shapes of route, with positions 5 to 400 seconds apart. I drove 1,440 made-up detours, each sent in order and shuffled, and the two histories always agreed. I also tried a disk that refuses writes and then recovers, data folders from three older versions, a hold left to lapse across a restart, calls ageing out in real time, a vehicle removed from the fleet, misspelt keys in the routes file, a command cut off by a disconnection, and 100 vehicles that report every five seconds for four hours. Those showed no bug. I didn't try a clock change.

### 6. The stop that a vehicle sets out from gets no row, if it reports as it pulls away
- **Input:** V's first positions are 0 at -300, 0 at -90, 50 at -81, and 500 at 0. So it loads at the terminus, and leaves at a steady 20 km/h.
- **Right answer:** Out S0 is `served` at -90, as it is without the position at 50. V reported from there twice, and nothing shows a detour.
- **What it did:** `HISTORY` is empty, `STOPS` has `- - R out S0`, and `CONFIRM V out S0` gives `ERR no_call`.
  - If the position at 50 comes late, it removes the `served` row, even one that was confirmed. A restart and a newer position don't bring it back.
  - It happens again after any ten minutes of silence, as when the engine is off at a terminus. With 5500 at -1290, 6000 at -1200, -300 and -90, 5950 at -81, and 5500 at 0, back Far End has waited 20.0 minutes, and not 1.5.
  - Its like follows a detour, where NOTES.md says that the stop is counted. Send 1200 at -500, 1500 at -440, 200 m beside 1700 at -380, 2000 at -300 and -120, 1940 at -105, and 1500 at 0. Back S2000 is `bypassed`, and is `served` without the position at 1940. This may be bug 5.
- **How often:** Of 100 such departures, 16 with positions 60 seconds apart, 27 at 30 seconds, 83 at 10 seconds, and all at 5 seconds.

### 7. After one gap in its positions, a vehicle that reports often can turn early with no alert
- **Input:** V at 2200 at -960, and 2500 at -900. From -360 it reports every 8 seconds, 40 m apart: from 4000 out to 4600 at -240, and then back to 3400 at 0.
- **Right answer:** `ALERTS` has `turnaround R out 4.6 4`, and S5000 and Far End are `bypassed` both ways. The positions show the turn itself, 1.4 km short of the terminus. It gives just that if V also reported from 3250 at -630, over six minutes before the turn.
- **What it did:** `ALERTS` is empty. `HISTORY` goes from out S4000 straight to back S4000, and the four stops have no rows.
- **How often:** With 5 m of GPS error, the alert was missing from 36 of 40 such turns with positions 3 seconds apart, 24 at 5 seconds, 15 at 8 seconds, and none at 15 seconds.

### 8. One GPS fault during a detour loses the detour's end, and its bypassed stops
- **Input:** V at 500 at -480, 800 at -420, 200 m beside 1100 at -330, 5,000 m beside 1100 at -320, 200 m beside 1900 at -180, 2400 at -60, and 2700 at 0. The fourth is the fault.
- **Right answer:** Out S1000 and S2000 are `bypassed`, with a `rejoined` alert, as they are without the fault. NOTES.md says that a detour bypasses every stop between the last position on the route and the first one back on it, and README.md that a position which would take over 130 km/h gets `too_fast`.
- **What it did:** It replied `current` to a move of 4.8 km in ten seconds. `HISTORY` is empty, and `ALERTS` has only the `detour`, with 0 stops bypassed. In a like case, a hold at a stop that V went round was `missed`, and not `bypassed`.

### For the owner to decide
Each of these follows from a ticket or a rule, or could fairly be wanted, but could hurt.
- **A vehicle that goes at over twice the usual speed is reported for turning early.** With 3900 at -240, 5400 at -120 and 5100 at 0, which is a steady 45 km/h by way of Far End, there's a `turnaround`, and Far End is `bypassed`. Neither README.md nor NOTES.md gives that limit.
- **A vehicle that queues 50 m short of a terminus can't be held there.** Standing at 5950, its `next_stop` is Far End, but `HOLD V 5` gives `bad_minutes`, and `HOLD V 3` holds it at back S5000.
- **One position 35 m past any stop ends a hold there.** V then stood at the stop for over two minutes more, but the hold was `served` with a `stood_min` of 0.0.
- **One parked vehicle can push every other alert out of `ALERTS`.** Standing about 48 m beside the line for 20 minutes, with 6 m of GPS error, it filled all 50 rows, and hid another vehicle's `turnaround`.
- **A vehicle that has broken down at a stop hides its wait.** After two hours of positions from there, the stop's wait is 0.0.
- **One GPS fault that lands on the line serves stops.** With 500 at -300, 830 at -240, 2900 at -180 and 1500 at -120, out and back S2000 are `served` before V has reached either, and there are two false `turnaround`s.
- **A terminus at a right-angled corner is `served` unseen,** even from positions 1 km before and after it, though NOTES.md names a terminus as a stop that could be cut off.
- **A stop whose name has a tab or a line break can't be confirmed by the name that's listed,** which has `�` in its place.
