# Notes

## Open questions
SPEC.md is a brief. These are the choices that its owner is likeliest to want changed.

- **How should the scale see a short stop?** To two strips, a pause between axles looks just like a
  longer wheelbase. So that no stop gets through, the loop here also reports when what's on it
  stands still. A loop that only reports presence couldn't keep rule 3.
- **Where is the loop?** It has to tell vehicles apart at the strips, and to protect them at the
  barrier. So it's one detector with a coil at each, and a truck waits between the two.
- **Who may operate the barrier?** The spec names no roles. There's no sign-in, so the server listens
  only on this machine.
- **How close must a declaration be?** Within 200 kg either way, until a caller sets another figure.

## Rules that must always hold
1. Each axle belongs to exactly one vehicle.
2. The gross weight is the sum of the vehicle's axles.
3. A truck that stops or reverses on the strips gets no valid weight.
4. The barrier never lowers while the loop is occupied.
5. A truck gets past the barrier only if its weighing passed, or an operator let it through.
6. A truck passes only if it's within its class's limits and weighs what it declared.
7. A weighing that a caller has seen is never changed, lost or renumbered.
