# Reviews

## 2027-01-07, of 2caf01e
**No bug found.** All of this was tried on the built server:
- 129,000 random orders of every kind, with 530 kills and restarts, against a model written for this
  review. Each reply and `STATUS` agreed, as did the yard, the actions, and 16,000 weighings with
  their signals. They had 2 to 20 axles, and were often at the edge of a weight, spacing or speed
  limit. The model was written after reading the code, so it could share a misreading of the rules.
- Odd requests: huge and signed numbers, odd decimals, non-ASCII text, CRLF, lines of 4,096 and 4,097
  bytes, a line that's cut off, and many sent at once.
- Eight callers who queued, turned back and advanced at once, through 25 kills. No id was given
  twice, no truck that was turned back was weighed, and no weighing that had been seen changed.
- A second server on the same folder, a folder reached through a link or replaced while in use,
  saves that fail, and each data file cut short, emptied, removed or given a flipped bit. Each did
  no harm or gave an error, but for item 2 below.
- The lane's times on the real clock. 1,001 trucks with the most signals in one `ADVANCE` took 0.3 s.
  With 200,000 weighings, it used 44 MB and restarted in 0.1 s.

### For the owner to decide
These are gaps that README.md or NOTES.md names, and that could hurt a user. Each was tried. `semi5`
is the class in README.md, and *heavy* is
`TRUCK H tare=14000 cargo=28000 axles=6000,9000,9000,9000,9000 spacings=3600,5700,1310,1310 speed=5`.

1. **An overloaded truck can pass by slowing a little.** You've accepted this already. With
   `CLASS r spacings=3000-5000,1000-2100 gross=30000 axle=11500 tandem=18000`, send
   `TRUCK A tare=10000 cargo=18000 axles=6000,11000,11000 spacings=4000,1790 speed=10 script=to:4500,speed:9.1`.
   Its tandem is 4,000 kg over, and it passes, since 1,790 mm is measured as 1,851.
2. **If the journal is cut short after a kill, the server starts without the lost weighings, and
   gives their numbers again.** Weigh 40 trucks, `kill -9`, and cut the larger of `state.0` and
   `state.1` to half of what it holds, as a broken copy might. It starts with `weighings=12`, and the
   next `TRUCK` gets the id 14 and then weighing 14, which another truck had. The log says only that
   366 bytes were removed, and callers are told nothing. After a clean stop, the same cut is refused.
   That's how the store's library starts, and a kill alone lost nothing.
3. **A group limit that's left out isn't checked, and nothing warns of it.** Define `semi5` with
   `tandem=18000` and no `tridem`. A truck with `axles=3000,4000,11000,11000,11000`, declared truly,
   passes with 33,000 kg on its tridem.
4. **Any caller can take a truck off the strips, and no record is left.** Queue a heavy truck,
   `ADVANCE 15400`, and `TURNBACK truck=1`. It's in none of `POLL`, `YARD` or `ACTIONS`. The ticket
   asks for that, but an overloaded truck can so be withdrawn just before its verdict, and a mistyped
   id takes out the wrong truck with nothing to say which plate it had.
5. **A release can't be seen while it stands.** With a heavy truck waiting, send `RELEASE 1`,
   `BARRIER closed` and `ADVANCE 86400000`. `STATUS` and `WEIGHING 1` show just what they do for any
   held truck. Whoever next sends `BARRIER auto` lets it out.
6. **A pass outlasts a tighter limit.** Under `BARRIER closed`, let a truck of 40,000 kg pass, and
   then replace its class with one that has `gross=30000`. On `BARRIER auto` it leaves as `passed`.
7. **`BARRIER open` also lets out a recalled truck that's still overloaded.** Park a heavy truck, and
   send `BARRIER open` and `RECALL 1`. It's held again, and leaves as `waved`, even with
   `AUTODIVERT on`.

## 2027-01-07, of 4926999
**No bug found.** The code is the same as above, so this review looked where that one didn't:
- **Upgrades.** 300 data folders were made by random orders on three earlier builds (a1a70ef, 60a84be
  and eccaabb), with the lane at every stage, and half were left by a kill. This build read each one
  just as the earlier build had, and carried on just as that did.
- **The yard under load, on the real clock.** Eight callers queued, advanced, polled, amended,
  recalled and turned back at once, through 30 kills, 30 clean stops and 30 handovers by
  `STET_TAKE_OVER`. That made 124,000 weighings and 560 MB. No confirmed truck or order was lost, no
  stay ended twice, and each recalled truck had its last listed declaration.
- **The clock.** 90 trucks, moved by ticks and `ADVANCE` together through 61 restarts with and without
  `--manual`, got the same weighings and signals as by `ADVANCE` alone. The lane kept time under 32
  flooding callers and one that never read, and made up just 1 s of an 8 s freeze.
- **Connections.** A million requests in one stream, late readers, a half-closed socket, HTTP,
  `ERR busy`, a line left unfinished for 30 s, and 10 minutes of silence. No reply was lost, and no
  unfinished line was run.
- **Scripts** that stop or reverse at the first or last millimeter, or that stop for 32 hours.

### For the owner to decide
Each was tried. They're numbered on from the list above, with the same `semi5` and *heavy*.

8. **A limit can be loosened for one truck, and no record is left.** With a heavy truck waiting,
   replace `semi5` with `gross=50000 tridem=30000`, send `REWEIGH 1` and `ADVANCE 60000`, and put the
   class back. Weighing 2 reads `verdict=pass class=semi5 gross=42000` and `outcome=passed`. A weighing
   doesn't show the limits or the tolerance that judged it, and nothing lists changes to them.
9. **A truck that's refused entry "for good" can queue again.** After `TURNBACK 1`, a `TRUCK` with the
   same plate and a corrected declaration gets a new id and passes, with no mention of the refusal.
10. **`YARD` shows no `over` for an overloaded truck that stopped or fits no class.** Park a heavy truck
    with `script=stop:1`, or with a first spacing of 2,900. Its line ends at `declared=42000`, like
    that of a truck that's within every limit.
11. **If the reply to `TRUCK` is lost, its id can't be looked up.** Send `TRUCK`, hang up, and send it
    again. Both are queued, and no request shows an unweighed truck's plate, so the id for
    `TURNBACK truck=ID` has to be guessed. Item 4 says what a wrong guess does.
12. **A recall can't be taken back.** After `RECALL 1`, each of `TURNBACK 1`, `TURNBACK truck=1` and
    `AMEND 1 …` is `ERR gone`, as the tickets ask, even before the truck has entered the lane.
13. **Slowing can also gain a higher gross limit,** by the gap that you've accepted in item 1. With
    `CLASS s spacings=3000-4000 gross=18000 axle=11500` and
    `CLASS l spacings=4001-6000 gross=22000 axle=11500`, send
    `TRUCK A tare=8000 cargo=14000 axles=11000,11000 spacings=3900 speed=5 script=to:500,speed:4.6`.
    It passes as `l`, 4,000 kg over the limit of `s`.

### Seen, and not counted as bugs
- README.md says that a build from before the yard can't open this one's data. It can if the yard
  and `AUTODIVERT` haven't been used, and nothing was lost by that. Once they had been, it refused.
- On the real clock, the next truck's 5 s to drive up after a turnback took 4.94 to 5.05 s, which is
  within one tick.
- An empty line is `ERR unknown` and closes the connection, which may surprise someone who is typing.
- With `STET_MEMORY=128M`, one `ADVANCE` over 1,001 trucks with the most signals resets the connection
  with no reply, and changes nothing. It works in shorter steps, or with 256M.
