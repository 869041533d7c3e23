# Notes

## Open questions
None. The owner has settled the earlier ones as they were built, and they're among the rules below.

## Rules that must always hold
1. Each axle belongs to exactly one vehicle.
2. The gross weight is the sum of the vehicle's axles.
3. A truck that stops or reverses on the strips gets no valid weight.
4. The barrier never lowers while the loop is occupied.
5. A truck gets past the barrier only if its weighing passed, or an operator let it through.
6. A truck passes only if it's within its class's limits and weighs what it declared. Its class and
   groups go by its spacings as they were measured.
7. A weighing that a caller has seen is never changed, lost or renumbered.
8. Every truck is in exactly one place: queued, in the lane, parked, or gone. It goes only by the
   barrier or `TURNBACK`.
9. A parked truck gets past the barrier only after a new weighing. No earlier pass or release
   counts.
10. A truck's declaration and load change only by an order that `ACTIONS` lists. No listed action
    ever changes.
11. A truck that's turned back before its first weighing is never weighed and never gets past the
    barrier, and its id is never given again.
12. When a truck is turned back, every other truck keeps its turn.
13. No class is newly accepted that limits one kind of group and forgets another that its vehicles
    could have.
14. Unless the barrier is ordered open, a truck that didn't pass sets off only if `STATUS` was
    showing its release.
15. What `LIMITS n` shows is what weighing n was judged by, and it never changes.

## Other rules
- Spacing can be fooled, and the owner accepts that, with no new sensor. The strips time a truck
  only while an axle is between them, so one that changes speed may be put in the wrong class or
  groups, and pass while it's overloaded (README.md has one). Nothing picks a truck that passed for
  a reweigh.
- The loop also reports when what's on it stands still, since to two strips a pause between axles
  looks just like a longer wheelbase. Rule 3 depends on that.
- The loop is one detector, with a coil at the strips and one at the barrier. A truck waits between
  the two.
- There are no roles, so any caller may give any order.
- The tolerance is 200 kg either way, until a caller sets another figure.
- Axles that are at most 1,800 mm apart are one group. `tridem` also limits a group of four or more,
  and `axle` applies inside groups too.
- A `CLASS` that forgets a group limit is refused even if that very class is already saved. If it's
  wrong in several ways, it's told the first of these: a word that can't be read, the forgotten
  limit, `overlap`, `full`.
- A weight that equals its limit is allowed. A truck that's lighter than it declared is held too.
- The class table starts empty, so every truck is held until there's a class for it.
- A weighing is judged by the classes and the tolerance as they are when the truck clears the loop.
  To apply later changes to a waiting truck, reweigh it.
- A truck that reverses without recrossing a strip is reported as `stopped`.
- `fast` and `unsteady` go by each axle's time between the strips, which isn't rounded. The truck
  gets the benefit of 50 microseconds on each, for the clock's error.
- The strips have no noise, so both read an axle's scripted load.
- One truck is in the lane at a time. It takes 5 s to reach the loop, the barrier takes 3 s to rise
  or lower, and the truck leaves at 10 km/h once it's fully up.
- A reweighed truck goes ahead of the queue, and crosses at 5 km/h without its script. A truck that
  passed can be reweighed or diverted too, until it sets off.
- A release stands until its truck sets off, or is reweighed or diverted. `BARRIER closed` only
  delays it. `STATUS` shows it even for a truck that passed.
- `RELEASE` never sets a truck off by itself, because of rule 14. If the arm is already all the way
  up, the truck goes at the next tick, `ADVANCE` or other order that leaves it free to.
- `TURNBACK truck=ID` is the only order for a truck that isn't waiting or parked. One whose script
  takes hours holds the lane for that long, unless a caller turns it back or sends `ADVANCE`.
- A truck that's turned back on the strips is off the loop at once, and its signals are thrown away.
  A barrier that was up only because the loop was occupied then starts to lower.
- `TURNBACK truck=ID` works whatever the barrier's order. A further word is `ERR args`, even if it's
  a second `truck=` or the id is bad too. An id with a sign, or of 2^63 or more, is `ERR bad truck`.
- `AUTODIVERT` parks invalid weighings' trucks as well as held ones, and works while the barrier is
  ordered closed. A truck that it couldn't park stays waiting, even once a place is free.
- `REWEIGH` keeps its truck in the lane, so that one goes ahead of the recalled trucks too.
- An amendment or a reload that leaves the figures as they were is still listed, and counts toward
  the stay's 100. A truck that's parked again starts a new stay.
- If an order for the yard is wrong in several ways, it's told the first of these: a word that can't
  be read, `missing`, `gone`, the wrong number of axles, `full`.
- Trucks that were diverted before there was a yard are gone.
- If the loop becomes occupied while the barrier is lowering, it goes back up. That lets nobody out.
- The lane stands still while the server is down or can't save, and then carries on where it was.
  It makes up at most 1 s of a holdup, so it runs slow on a disk that takes longer for each save.
- `ADVANCE` also works in real time. The `time` of a weighing or an action is always the machine's,
  when it was saved.
- Sending `TRUCK` again queues another truck, since plates needn't be unique.
- A line of over 4,096 bytes is `ERR long` and closes the connection, even if it's blank.
- A connection is closed after 10 minutes of silence.
