# Border Axle Scale

This TCP server plays a drive-over truck scale at a border crossing, where customs officers check
what trucks weigh against what they declare. You give it vehicle classes and scripted trucks. It
turns each truck into timed hits on two weighing strips and a presence loop, and works out the
truck's speed, axle spacing and weights from those alone. The exit barrier opens if the truck is
within its class's limits and weighs what it declared. Any other truck is held, and can be parked in
an inspection yard, corrected and weighed again.

    queue ──► [ loop: strip 1, strip 2 ] ──► waiting bay ──► [ loop: barrier ] ──► out
                                                   │
                                                   ▼
                                                 yard

## Running it

Build the server, and start it:

    stet build
    tmp/main --port 7000 --manual --data tmp/demo

It listens on 127.0.0.1. There's no sign-in, so any caller may give any order. It saves everything
in the folder that `--data` names, which is `data` by default. With `--manual`, time in the lane
passes only when you send `ADVANCE`. Without it, the lane runs in real time.

Connect with a client such as `nc 127.0.0.1 7000`, and type what follows each `>`. The ids and
numbers below are those of a new data folder, and `…` stands for the date and time.

There are no classes at first, so every truck would be held. Add one, and then send a lawful truck.
It passes, and drives out.

    > CLASS semi5 spacings=3000-4200,4500-8000,1000-2100,1000-2100 gross=40000 axle=11500 tandem=18000 tridem=24000
    OK
    > TRUCK AB-123 tare=14000 cargo=26000 axles=6000,10000,8000,8000,8000 spacings=3600,5700,1310,1310 speed=5
    OK 1
    > ADVANCE 60000
    OK
    > WEIGHING 1
    OK 1 truck=1 plate=AB-123 declared=40000 verdict=pass class=semi5 gross=40000 axles=6000,10000,8000,8000,8000 spacings=3600,5700,1310,1310 groups=1:6000,1:10000,3:24000 speed=5.0 outcome=passed time=…

The next truck is 2,000 kg over the gross limit, and its rear three axles are 3,000 kg over theirs.
It's held at the barrier, so park it in the yard. Orders name it by the number of its weighing.

    > TRUCK CD-456 tare=14000 cargo=28000 axles=6000,9000,9000,9000,9000 spacings=3600,5700,1310,1310 speed=5
    OK 2
    > ADVANCE 60000
    OK
    > WEIGHING 2
    OK 2 truck=2 plate=CD-456 declared=42000 verdict=hold findings=gross,group:3 class=semi5 gross=42000 axles=6000,9000,9000,9000,9000 spacings=3600,5700,1310,1310 groups=1:6000,1:9000,3:27000 speed=5.0 outcome=waiting time=…
    > STATUS
    OK lane=waiting truck=2 loop=clear barrier=down mode=auto queued=0 weighings=2
    > DIVERT 2
    OK
    > YARD
    OK 1
    2 truck=2 plate=CD-456 declared=42000 over=gross:2000,group:3:3000

Take 2,000 kg off it, correct its declaration to match, and send it to be weighed again. This time
it passes.

    > RELOAD 2 axles=6000,10000,8000,8000,8000
    OK
    > AMEND 2 tare=14000 cargo=26000
    OK
    > RECALL 2
    OK
    > ADVANCE 60000
    OK
    > POLL 2
    OK 1
    3 truck=2 plate=CD-456 reweigh_of=2 declared=40000 verdict=pass class=semi5 gross=40000 axles=6000,10000,8000,8000,8000 spacings=3600,5700,1310,1310 groups=1:6000,1:10000,3:24000 speed=5.0 outcome=passed time=…

## The protocol

A request is one line, of up to 4,096 bytes. The reply is `OK …` or `ERR …`, and a listing is `OK n`
followed by n lines. Weights are in kg, lengths in mm, speeds in km/h and times in ms.

| Request | What it does |
|-|-|
| `CLASS name spacings=LOW-HIGH,… gross=KG axle=KG [tandem=KG] [tridem=KG]` | Adds or replaces a class. It has a range for each gap between axles, from the front |
| `UNCLASS name`, `CLASSES` | Removes a class, or lists them |
| `TOLERANCE [KG]` | Shows or sets how far the gross weight may be from the declared tare plus cargo |
| `TRUCK plate tare=KG cargo=KG axles=KG,… spacings=MM,… speed=KMH [script=STEP,…]` | Queues a truck, and replies with its id. `tare` and `cargo` are what it declares, and `axles` is what it really weighs |
| `TURNBACK truck=ID` | Takes out a truck that hasn't had its first weighing, for good, whether it's queued, driving up or on the strips |
| `QUEUE` | Lists the trucks that `TURNBACK truck=ID` would accept, lowest id first, as in `2 plate=B declared=40000` |
| `ADVANCE MS` | Moves the lane ahead, by up to a day |
| `STATUS` | Shows the lane, the loop and the barrier. Its fields are below |
| `WEIGHING n`, `POLL n` | Shows weighing n, or lists up to 100 that came after it |
| `SIGNALS n` | Lists what the sensors reported for weighing n, in microseconds since the truck reached the loop |
| `LIMITS n` | Shows the tolerance at the time of weighing n, and the class and limits that judged it |
| `REWEIGH n` | Sends the truck that's waiting after weighing n round to cross again |
| `RELEASE n`, `DIVERT n` | Opens the barrier for that truck, or parks it in the yard |
| `BARRIER auto`, `open`, `closed` | Opens for one truck at a time, for all, or for none. It lowers only once the loop is clear |
| `AUTODIVERT`, `AUTODIVERT on`, `off` | Shows or sets whether a truck that doesn't pass is parked as it clears the loop. It starts off |
| `YARD` | Lists the parked trucks, by the weighing after which each was parked |
| `AMEND n tare=KG cargo=KG` | Replaces the declaration of the truck that's parked after weighing n |
| `RELOAD n axles=KG,…` | Replaces what its axles really weigh. It has to have as many as before |
| `RECALL n` | Frees its place, and sends it to be weighed again |
| `TURNBACK n` | Frees its place, and refuses it entry for good |
| `ACTIONS n` | Lists the orders that were accepted for it, oldest first, each with its `time`, also after it has left |

**The answer to `STATUS`** has these fields, in this order.

| Field | What it can be |
|-|-|
| `lane` | `empty`, or what its truck is doing: `approaching` the loop, `crossing` the strips, `waiting` at the barrier after its weighing, or `leaving` under the barrier |
| `truck` | The id of the truck in the lane. It's left out if the lane is empty |
| `loop` | `occupied` while a truck is crossing or leaving, and otherwise `clear` |
| `barrier` | What the arm is doing: `down`, `rising`, `up` or `lowering` |
| `mode` | The latest order to `BARRIER`: `auto`, `open` or `closed`. It starts as `auto` |
| `queued` | How many trucks are yet to enter the lane, including recalled ones |
| `weighings` | How many weighings there have been, which is also the latest one's number |
| `release` | The n of a `RELEASE n`, until that truck sets off, or is reweighed or diverted. At other times it's left out |

**A class's group limits** are `tandem`, for a group of two axles, and `tridem`, for three or more.
Axles that are at most 1,800 mm apart are one group. If `CLASS` gives just one of the two, and a
vehicle that fits its ranges could have a group that the other would limit, the answer is
`ERR bad tandem` or `ERR bad tridem`, naming the one that's left out.

**A script** begins as the front axle reaches the first strip. `to:MM` drives until that axle is so
far past the strip, in reverse if need be. `stop:MS` stands still, and `speed:KMH` changes speed.
Then the truck drives on. `to` can go as far as the last axle reaching the second strip, which is
the sum of the spacings plus 500.

**A weighing's `verdict`** is one of these. Any truck but a `pass` waits for an operator, and so
does the queue behind it. With `AUTODIVERT on` it's parked instead, unless at that moment the yard
is full or the barrier is ordered open. A truck that's already waiting is never parked
automatically.
- `pass`.
- `hold`, with `findings`: `unclassified`, `misdeclared`, or a limit that it's over, which is
  `gross`, `axle:N` or `group:N`, counting from the front. `groups` gives each one's axles and load.
- `invalid`, with no weights, and a `fault`: `stopped`, `reversed`, `fast` (an axle crossed the
  strips at over 15 km/h) or `unsteady` (one crossed over 10% faster than another).

Its `outcome` is `waiting` until the truck has gone, and then `passed`, `released`, `waved` (through
an open barrier), `reweighed` or `diverted`.

**The answer to `LIMITS`** never changes, whatever becomes of the class or the tolerance:

    OK tolerance=200 class=semi5 gross=40000 axle=11500 tandem=18000 tridem=24000

A group limit that the class didn't have is left out. If no class fitted, or the weighing is
invalid, it ends after the tolerance.

**A line of `YARD`** looks like this:

    1 truck=1 plate=A declared=42000 over=gross:2000,group:3:3000

`declared` is as it now stands. `over` compares that weighing with the class that it fits now, so
`RELOAD` doesn't change it. It gives each limit that's exceeded, as in `findings`, and the excess.
It's left out if nothing is over, no class fits, or the weighing is invalid.

**Recalled trucks** enter the lane when it's empty, in the order of their recall and ahead of the
queue. Until then they count in `queued`, but not toward its limit. Each keeps its id and crosses as
a reweigh does, and may be held and parked again. The earlier weighing stays `diverted`. A recall
can't be taken back.

**A truck that's turned back by its id** gets no weighing, uses up no weighing's number, and isn't
listed by `YARD` or `ACTIONS`. Its place in the queue is free at once. If it was in the lane, the
next truck enters as it would any empty lane, with its full time to drive up.

**"For good" goes by the truck's id,** for both kinds of `TURNBACK`. Plates needn't be unique, so
the same plate can queue again. It's then a new truck with a new id, and nothing links it to the one
that was turned back.

| `ERR` | Why |
|-|-|
| `args`, `bad FIELD` | The words don't fit the command, or that one is left out, repeated or out of range |
| `missing` | There's no such class or weighing, or no truck was given that id |
| `overlap NAME` | A vehicle could fit both this class and that one |
| `gone` | That weighing's truck is no longer waiting. For an order to the yard, it isn't parked after that very weighing. For `TURNBACK truck=ID`, it has had a weighing or is already turned back |
| `closed` | A truck can't be released while the barrier is ordered closed |
| `full` | There are already 200 classes, 1,000 queued trucks or 100 parked ones, or this stay has had 100 amendments and reloads |
| `empty` | The line has nothing but spaces, tabs or carriage returns. The connection stays open |
| `unknown`, `long`, `busy` | It isn't a command, it's too long, or there are too many connections. The connection is closed |
| `down` | The data couldn't be saved or read, and the connection is closed. As when there's no reply, a write may or may not have happened |

A truck has 2 to 20 axles, 600 to 20,000 mm apart, a speed of 0.1 to 200, and up to 32 steps, with
stops of up to an hour. A weight is at most 1,000,000. A name or a plate is 1 to 32 letters, digits
or hyphens.

## Known limits

- **A truck that changes speed can pass while it's over a limit.** The strips time it only while an
  axle is between them, so its spacings can be wrong, and with them its class and groups. Its
  weights stay right. For example, with

      CLASS semi5 spacings=3000-4200,4500-8000,1000-2100,1000-2100 gross=40000 axle=11500 tandem=18000 tridem=24000
      TRUCK A tare=14000 cargo=26000 axles=6000,7000,9000,9000,9000 spacings=3600,5700,1310,1310 speed=5

  the truck is held for `group:3`. With `script=to:9800,speed:3,to:10610,speed:5`, a gap of 1,310 mm
  is measured as 1,850, which splits the tridem, and it passes. It needn't be deliberate: slowing
  once from 10 to 9.1 km/h can turn 1,790 mm into 1,851. A reweigh would find it out, but nothing
  picks a truck that passed for a reweigh. The owner accepts this limit.
- **A data file that's cut short can lose weighings.** If that happens to one after a crash, the
  server may start without the latest weighings, and give their numbers and ids again.
- **A class can lack group limits.** One that gives neither `tandem` nor `tridem` is accepted, and
  its groups go unchecked. `CLASSES` shows which limits each class has.

## What's proved

`stet prove` shows that the rules below hold for every truck and every sequence of orders. In short,
a valid weight is the truck's own, and it's judged by the class that its measured spacings fit. The
barrier never lowers on a truck, and lets one out only if it passed or an operator let it. No order
loses a truck, puts one in two places, or changes a saved weighing.

**Weights**
- Each truck is as `TRUCK` gave it, but for the declaration or the load that an `AMEND` or a
  `RELOAD` gave it since. A reweigh or a recall changes only how it's driven.
- A weighing has the id, plate and declaration of the truck that crossed, and is worked out from
  that truck's own signals: all of them, once each, and no others.
- A valid weighing's axles are that truck's axles, in order, and its gross weight is their sum.
- A truck whose script stops or reverses gets no valid weight.
- Any other truck gets a valid weight unless it's `fast` or `unsteady`. Those go by each axle's time
  between the strips, with 50 microseconds allowed on each. This assumes that its script stays on
  the strips.
- A truck that crosses at up to 15 km/h with no script gets a valid weight and its exact spacings.
  Every reweigh or recall is such a crossing, by the same vehicle.

**Verdicts**
- The classes and the tolerance are just the ones that `CLASS`, `UNCLASS` and `TOLERANCE` left.
- A valid weighing passes exactly when it's within the tolerance of its declaration, its *measured*
  spacings fit a class, and it's within that class's gross, axle and group limits.
- Each group is a whole run of axles that were measured at most 1,800 mm apart, and weighs their
  sum.
- Each excess that's worked out for `over` is exact for its limit.
- No vehicle can fit two saved classes.
- No class is newly saved that limits one kind of group, and forgets the other although a vehicle
  that fits it could have one.
- A well-formed class is refused only to keep those two rules, or if the table is full.

**The barrier**
- The loop is occupied for as long as a truck is on the strips or under the barrier.
- The barrier never lowers while the loop is occupied, and it's all the way up while a truck is
  under it.
- A truck drives out only if its own weighing passed, `RELEASE` named that weighing, or the barrier
  is ordered open. No truck sets off while the barrier is ordered closed.
- A truck drives out by a release only if that was already saved, and `STATUS` ends with a saved
  release for as long as it stands.
- A waiting truck that may go does set off in any `ADVANCE` of 3 s or more.
- A `RELEASE`, `REWEIGH` or `DIVERT` that's accepted is carried out on the weighing that it names.
- A truck keeps its weighing for as long as it waits, and that's the one that was saved.

**The queue**
- `TURNBACK truck=ID` is accepted exactly when that truck is still here and has no weighing. It's
  then gone: it never gets a weighing or reaches the barrier, and its id is never given again.
- `QUEUE` finds exactly the trucks that `TURNBACK truck=ID` would accept.
- Every other truck keeps its turn. A queued truck never enters the lane ahead of an earlier one, or
  of a recalled one. Recalled trucks enter from the front of their own line.

**The yard**
- Every truck is in just one place: queued, recalled, in the lane, parked or gone. It goes only by
  the barrier or `TURNBACK`, and then never comes back.
- A parked truck stays as it is until an order names its weighing. That weighing stays `diverted`.
  The truck has to be weighed again to reach the barrier, and no earlier pass or release counts.
- `DIVERT` parks a waiting truck exactly when fewer than 100 are parked.
- With `AUTODIVERT on`, a truck that doesn't pass is parked as it's weighed, unless the yard is full
  or the barrier is ordered open. No truck is parked in any other way than these two.
- A parked truck can always be recalled or turned back. It can be amended or reloaded 100 times in
  one stay, and no more. A reload has to keep its number of axles.
- Each such order that's accepted is carried out, and is saved as an action of that weighing.
  Nothing else is saved as one.

**Records**
- Weighings are numbered from 1 with no gaps. Each is saved with the truck's signals, and is the
  verdict on them by the classes and the tolerance of that time.
- Each new weighing is saved with that tolerance and the class that judged it, if any did. Those
  alone give the same verdict again.
- A weighing has an outcome exactly when its truck is no longer waiting. It's `passed` only for a
  pass. It's `released` only by `RELEASE`, `waved` only by `BARRIER open`, `reweighed` only by
  `REWEIGH`, and `diverted` only by `DIVERT` or `AUTODIVERT on`.
- No change edits or removes a saved weighing, its signals, its limits, its outcome or its actions,
  or leaves a weighing unrecorded. That's also checked on every change, which isn't saved if it
  fails.

**Where the proofs stop**
- They begin at a parsed request, or a tick of the clock, and end at the saved data. But for the
  release in `STATUS`, they don't cover what a reply says.
- They don't show that trucks get as far as a weighing.
- They start from an empty data folder, and trust the store to give back what it was given. Few of
  their facts are checked again when the data is read.
- They're about changes that finish. One that panics saves nothing, but isn't ruled out.

## What's only tested

`stet test --scripts` tries the rest on examples and random inputs. In short, that's how requests
are read and replies are written, that trucks keep moving and keep time, and that the data survives
a crash.

**Weights and verdicts**
- The tests check the speed that's reported, and the times and spacings of a truck with a script.
- They check whether a truck is called `stopped` or `reversed`, which `fault` it gets if several
  apply, and the axle count of an invalid weighing.
- They check which `findings` a hold lists, which `class` is named, and which class and limits
  `over` goes by.

**The lane**
- `TRUCK` and `REWEIGH` are accepted when they should be, and `TRUCK` refuses a script that leaves
  the strips.
- The next truck enters an empty lane and gets across. After a turnback, it gets its full time to
  drive up.
- A recalled truck joins the back of the line of recalled trucks.
- The barrier's arm comes down when no truck may go: after a truck has left, for one that's held, or
  when it's ordered closed.
- The lane keeps real time, and short steps of time add up to the same as one long one.

**Requests and replies**
- Each request is read as it was sent, and each reply has the form that's given above.
- When callers act at once, their orders take effect one at a time.
- `POLL` lists the right weighings, `QUEUE` has one line for each truck with the lowest id first,
  and `ACTIONS` lists the oldest first.
- `LIMITS` shows the limits as they were saved, and `STATUS` shows no release unless one stands.
- A refusal gives the right reason, such as `missing` or `gone` for `TURNBACK truck=ID`, or which
  limit a class forgot.

**Saved data**
- A weighing that a caller has seen, a turnback, the yard and its actions survive a crash or a power
  failure.
- Earlier builds' data still opens.

## Data from earlier builds

The server opens the data that earlier builds saved, with these differences.
- A weighing from before limits were saved answers `LIMITS` with `OK unrecorded`.
- A class that was saved with one group limit forgotten stays, and that kind of group goes unchecked
  until you replace the class. Look for those with `CLASSES`. Sending the same class again is
  refused.
- A truck that was diverted before there was a yard is gone.

You can't go back: once this build has weighed a truck, builds from before limits were saved refuse
to open its data.

## The code

In src/, a truck (trucks.stet) makes signals (sensors.stet), which scale.stet measures, and
verdicts.stet judges by classes.stet and groups.stet. lane.stet joins those to barrier.stet,
yard.stet has a parked truck's stay, and state.stet saves it all. None of them waits or reads a
clock. talk.stet passes requests from protocol.stet to commands.stet and queries.stet, and
realtime.stet moves the lane. Every change goes through commands.stet.

The claims in state.stet and commands.stet use the terms that src/terms/ defines. accuracy.stet has
the proofs that tie the scale's readings to the real truck.

A module's own tests are beside it. Those in src/scenes/ run the whole server on a simulated network
and disk, with a file for each subject, and the scripts in test/ run the built one.
src/commands.tests plays random days, with changing classes and trucks of two to seven axles that
stop, reverse and change speed, and are parked, corrected, recalled and turned back. It compares
every weighing and its limits, the release in `STATUS`, the queue, the yard and the actions with the
model in src/model.tests.
