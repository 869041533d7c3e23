# Notes

## Open questions
SPEC.md is a brief. These are the choices that its owner is likeliest to want changed.

- **Does it matter that spacing can be fooled?** The strips time a truck only while an axle is
  between them. One that slows between two axles seems longer than it is, and one that speeds up
  seems shorter. Its weights are right, but it may be put in the wrong class or groups, so an
  overloaded truck can pass (README.md has one). Its signals can be just those of a lawful truck, so
  no software could tell them apart. Rule 6 holds only for the spacings as measured. The choices are:
  - Leave it so, and reweigh a truck that's in doubt. That's what was built.
  - Give no class a range that spans 1,800 mm. A truck with a split group then falls out of its
    class and is held, unless it fits another. This needs no change to the program.
  - Add a sensor that follows the speed all the way across. Only that makes rule 6 hold for the
    real spacings, and the spec doesn't have one.
- **How should the scale see a short stop?** To two strips, a pause between axles looks just like a
  longer wheelbase. So that no stop gets through, the loop here also reports when what's on it
  stands still. A loop that only reports presence couldn't keep rule 3.
- **Where is the loop?** It has to tell vehicles apart at the strips, and to protect them at the
  barrier. So it's one detector with a coil at each, and a truck waits between the two.
- **Who may operate the barrier?** The spec names no roles. There's no sign-in, so the server listens
  only on this machine.
- **How close must a declaration be?** Within 200 kg either way, until a caller sets another figure.

## Rules that must always hold
1. Each axle belongs to exactly one vehicle.
2. The gross weight is the sum of the vehicle's axles.
3. A truck that stops or reverses on the strips gets no valid weight.
4. The barrier never lowers while the loop is occupied.
5. A truck gets past the barrier only if its weighing passed, or an operator let it through.
6. A truck passes only if it's within its class's limits and weighs what it declared.
7. A weighing that a caller has seen is never changed, lost or renumbered.

## Other rules
- Axles that are at most 1,800 mm apart are one group. `tridem` also limits a group of four or more,
  and `axle` applies inside groups too. A group limit that's left out isn't checked.
- A weight that equals its limit is allowed. A truck that's lighter than it declared is held too.
- The class table starts empty, so every truck is held until there's a class for it.
- A weighing is judged by the classes and the tolerance as they are when the truck clears the loop.
  To apply later changes to a waiting truck, reweigh it.
- A truck that reverses without recrossing a strip is reported as `stopped`.
- `fast` and `unsteady` go by each axle's time between the strips, which isn't rounded. The truck
  gets the benefit of 50 microseconds on each, for the clock's error.
- The strips have no noise, so both read an axle's scripted load.
- One truck is in the lane at a time. It takes 5 s to reach the loop, the barrier takes 3 s to rise
  or lower, and the truck leaves at 10 km/h once it's fully up.
- A reweighed truck goes ahead of the queue, and crosses at 5 km/h without its script. A truck that
  passed can be reweighed or diverted too, until it sets off.
- A release stands until its truck has gone or is reweighed. `BARRIER closed` only delays it.
- Orders are only for a truck that's waiting. One whose script takes hours holds the lane for that
  long, unless a caller sends `ADVANCE`.
- If the loop becomes occupied while the barrier is lowering, it goes back up. That lets nobody out.
- The lane stands still while the server is down or can't save, and then carries on where it was.
  It makes up at most 1 s of a holdup, so it runs slow on a disk that takes longer for each save.
- `ADVANCE` also works in real time. A weighing's `time` is always the machine's, when it was saved.
- Sending `TRUCK` again queues another truck, since plates needn't be unique.
- A connection is closed after 10 minutes of silence.
