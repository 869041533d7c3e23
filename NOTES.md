# Notes

## Rules that must always hold
1. Each axle belongs to exactly one vehicle, and the gross weight is the sum of its axles.
2. A truck that stops or reverses on the strips gets no valid weight.
3. The barrier never lowers while the loop is occupied.
4. A truck gets past the barrier only if its weighing passed, `STATUS` was showing its release, or
   the barrier is ordered open. A parked truck needs a new weighing first, and no earlier pass or
   release counts.
5. A truck passes only if it's within its class's limits and weighs what it declared. Its class and
   groups go by its spacings as they were measured.
6. No class is newly accepted that limits one kind of group and forgets another that its vehicles
   could have.
7. A weighing that a caller has seen is never changed, lost or renumbered. `LIMITS` shows what it
   was judged by, and that never changes either.
8. Every truck is in exactly one place: queued, recalled, in the lane, parked, or gone. It goes only
   by the barrier or `TURNBACK`.
9. When a truck is turned back, every other truck keeps its turn. One that's turned back before its
   first weighing is never weighed and never gets past the barrier, and its id is never given again.
10. A truck's declaration and load change only by an order that `ACTIONS` lists. No listed action
    ever changes.

## Other rules

**The sensors**
- The loop is one detector, with a coil at the strips and one at the barrier. It also reports when
  what's on it stands still, since to two strips a pause between axles looks just like a longer
  wheelbase. Rule 2 depends on that.
- A truck that reverses without recrossing a strip is reported as `stopped`.
- The times that `fast` and `unsteady` go by aren't rounded.
- The strips have no noise, so both read an axle's scripted load.

**Verdicts**
- The tolerance is 200 kg until a caller sets another figure. It applies either way, so a truck
  that's lighter than it declared is held too.
- A weight that equals its limit is allowed, and `axle` applies inside groups too.
- A weighing is judged by the classes and the tolerance as they are when the truck clears the loop.
  To apply later changes to a waiting truck, even one that passed, reweigh it.

**The lane and the barrier**
- One truck is in the lane at a time. It takes 5 s to reach the loop, the barrier takes 3 s to rise
  or lower, and the truck leaves at 10 km/h once it's fully up.
- If the loop becomes occupied while the barrier is lowering, it goes back up. That lets nobody out.
- A reweighed truck goes ahead of queued and recalled ones, and crosses at 5 km/h without its
  script.
- Until a truck that passed sets off, it can be reweighed, diverted or released too. `STATUS` shows
  such a release, but the truck leaves as `passed`.
- `BARRIER closed` only delays a release that was already given.
- `RELEASE` never sets a truck off by itself, because of rule 4. If the arm is already all the way
  up, the truck goes at the next tick, `ADVANCE` or other accepted order that leaves it free to.
- `TURNBACK truck=ID` is the only order for a truck that isn't waiting or parked, and works whatever
  the barrier's order. A truck whose script takes hours holds the lane for that long, unless a
  caller turns it back or sends `ADVANCE`.
- A truck that's turned back on the strips is off the loop at once, and its signals are thrown away.
  A barrier that was up only because the loop was occupied then starts to lower.

**The yard**
- An amendment or a reload that leaves the figures as they were is still listed, and counts toward
  the stay's 100. A truck that's parked again starts a new stay.

**Time**
- The lane stands still while the server is down or can't save, and then carries on where it was.
  It makes up at most 1 s of a holdup, so it runs slow on a disk that takes longer for each save.
- `ADVANCE` also works in real time. The `time` of a weighing or an action is always the machine's,
  when it was saved.

**Errors and connections**
- A `CLASS` that's wrong in several ways is told the first of these: a word that can't be read, a
  forgotten group limit, `overlap`, `full`.
- An order for the yard is told the first of these: a word that can't be read, `missing`, `gone`,
  the wrong number of axles, `full`.
- A word after `TURNBACK truck=ID` is `ERR args`, even if it's a second `truck=` or the id is bad
  too. An id with a sign, or of 2^63 or more, is `ERR bad truck`.
- A blank line that's too long is `ERR long`, and not `ERR empty`.
- A connection is closed after 10 minutes of silence.
