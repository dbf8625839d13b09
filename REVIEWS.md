# Reviews
Bugs 1 to 5 have since been fixed. The points for the owner to decide still stand.

## 2027-01-09, at 7804c98
Two bugs, both seen in the built broker. Times are left out of the lines below.

### Bugs
**1. A driver waits without limit for a silent driver, though she has another route.** It happens
when somebody else in the batch has no way out but past that driver. Start with
`--patience 1h --grace 2s`, and the lanes:

    exit a1 s1 b1 exit
    a1 t1

The desk sends `PARK BOB1 a1 bob`, `PARK CY1 b1 cy`, `PARK ANN1 s1 ann`, `PARK DEE1 t1 dee`,
`LEAVE ANN1` and `LEAVE DEE1`. Both get `BLOCKED … BOB1`. Bob sends `CAN BOB1` once, and never comes.

- *Right:* when Bob is `SILENT`, Ann gets `BLOCKED ANN1 CY1`, and Cy is asked. Rule 9 says "If
  another route exists, a single `CAN` never keeps me waiting without limit". The ranking in NOTES.md
  prefers the shared route, but rule 9 must always hold, and is the owner's own wording.
- *Seen:* the desk gets `DRIVER bob SILENT`, and nothing else happens. A minute later, and after a
  restart, Ann still has `BLOCKED ANN1 BOB1`, and Cy hasn't been asked. `CANT BOB1` or `STAY DEE1`
  gives her the route past Cy at once.
- It's the same if Bob never answers, with `--patience 2s`.
- It also takes away a route that's working. After `STAY DEE1` and `CAN CY1`, another `LEAVE DEE1`
  releases Cy, who was coming, and puts Ann back behind Bob, who is known to be silent.

**2. Someone else's `WANT` takes away a place that a car has been sent to.** This is rare: I only saw
it with silent drivers and more than eight blocked departures. Start with `--patience 2s`, and:

    exit a1 a2 a3 a4 a5 a6
    a1 s1
    a2 s2
    a3 s3
    exit b1 b2 a4
    exit g* c1 t1 b1
    exit z*

The desk sends these, with at least 10 ms between the `LEAVE`s:
1. `PARK BOB1 a1 bob`, `PARK CY1 b1 cy` and `PARK EVE1 z eve`. Then a visitor's car at each other
   place but g, named after it: `PARK A2 a2`, and so on for a3 to a6, s1 to s3, b2, c1 and t1.
2. `ARRIVE ANN1 ann`, which gives `GOTO ANN1 g`.
3. `LEAVE A3`. Wait for `DRIVER bob SILENT`.
4. `LEAVE` for A5, A2, A4 and T1. Wait for `DRIVER cy SILENT`.
5. `LEAVE` for S2, A6, S3 and S1. Wait 10 seconds, in which nothing is sent.

Then Eve sends `WANT EVE1 z`, for the place where she's already parked.

- *Right:* just `OK`. Rule 17 says "Someone else's wish never takes away a place that I've been sent
  to".
- *Seen:* Ann gets `NOPLACE ANN1`, and T1's list changes from `CY1` to `C1`. Until that `WANT`, T1
  was left waiting for Cy, who is silent, though the attendants could have freed it and no other list
  had his car.

### For the owner to decide
These follow the rules as they're written, but could hurt someone.
- **One wish can close the garage to arrivals.** In README.md's starred layout, `ARRIVE ANN1 ann` and
  Ann's `WANT ANN1 a1` give her the only way in. Later arrivals get `NOPLACE`, though the garage is
  empty. That never times out, and no notice tells the desk that a wish is the reason.
- **A released car that goes back to its old place can shut out a car that has been sent.** The lanes
  are `exit a1 s1`, `a1 s2*`, `a1 s3*` and `exit z`, and a car at z keeps the batch open. Bob drives
  out of a1 for Ann at s1, and is released when she's gone. An arrival gets `GOTO CY1 s3`, and then
  `NOPLACE` when Bob parks at a1 again. Lists allow for a released car's return, but ways in don't.

### What I tried, and found nothing else in
- About 26,000 random days of visitors' cars, on 7 to 45 places, judged by the lines alone. Lists
  still worked with released cars back and given places taken, no car was kept out needlessly, and
  the fewest cars were disturbed (checked on up to 12 places). Another's `WANT` took no place away.
- About 10,000 random days with silent drivers and large batches. In about 1 in 160, a `WANT` that
  changed nothing else had new drivers asked to move. One of those led to bug 2.
- An aisle of 2,000 cars that all leave, a full grid with 1,400 departures and 960 cars outside, and
  10,000 cars known. No command that I timed took over 0.6 s, and a restart took 1.5 s at most.
- Eight attendants at once, a driver speaking for another's car, the limit of 60 commands, half a
  line and then a notice or a hang-up, the longest line, odd numbers, huge flags and bad tokens files.
- A kill and restart, a second broker on the same data, data behind a link, and data cut short, which
  is refused with code 4.

I didn't try a full disk or a public address.

## 2027-01-09, at 8ac93b5
A second review of the same code, looking where the first didn't. Three more bugs, all seen in the
built broker. They're numbered on from the two above, which are still open.

### Bugs
**3. A driver waits without limit after one `CAN`, because the driver on her other route once missed
somebody else's request.** Unlike bug 1, hers is the only blocked departure, and no route is shared.
Start with `--patience 2s --grace 2s`, and:

    exit a1 s1 b1 exit
    b1 t1
    exit z

The desk sends:
1. `PARK BOB1 a1 bob`, `PARK CY1 b1 cy`, `PARK ANN1 s1 ann`, `PARK DEE1 t1 dee` and `PARK EVE1 z eve`.
2. `LEAVE EVE1`, which keeps the batch open, and `LEAVE DEE1`. Wait for `DRIVER cy SILENT`.
3. `STAY DEE1`, which releases Cy. He drives off and comes back: `GONE CY1` and `PARK CY1 b1 cy`.
4. `LEAVE ANN1`, which gives `BLOCKED ANN1 BOB1`. Bob sends `CAN BOB1` once, and never comes.
5. After `DRIVER bob SILENT`, `GONE EVE1`.

- *Right:* once Bob is `SILENT`, Ann gets `BLOCKED ANN1 CY1`, and Cy is asked. Rule 9 says "If another
  route exists, a single `CAN` never keeps me waiting without limit". Cy hasn't said `CANT`, and has
  never been asked to move for Ann. The ranking in NOTES.md keeps Bob, but rule 9 must always hold.
- *Seen:* a minute later, and after a restart, Ann still has `BLOCKED ANN1 BOB1`, and Cy has no
  request. Her own departure keeps the batch open, so his silence doesn't run out. `CANT BOB1` gives
  her the route past Cy at once.

**4. A car that parks just where it was sent takes away another car's place.** It needs no silent
driver, refusal or wish. With the default flags, and:

    exit a1 s1 c1 g* exit
    a1 t1
    c1 t2
    exit y*
    exit z*

The desk sends:
1. `PARK BOB1 a1 bob`, `PARK CY1 c1 cy`, `PARK ANN1 s1 ann`, `PARK V1 t1` and `PARK V2 t2`.
2. `LEAVE V1`, `LEAVE V2`, `LEAVE ANN1`, `OUT BOB1`, `OUT CY1`, `GONE V2`, `GONE V1` and
   `ARRIVE DEE1 dee`. Ann is now `CLEAR`, with `GOTO BOB1 y`, `GOTO CY1 z` and `GOTO DEE1 g`.
3. `PARK CY1 z cy`.

- *Right:* Dee still has a place. Rule 13 says "If we park where we're sent, in any order, each of us
  has an empty way in and a place of our own". If Dee parks first, all three do, and Ann stays
  `CLEAR`. The broker follows "lists and requests are planned as if no place were given", which is
  the owner's too, but rule 13 must always hold.
- *Seen:* `NOPLACE DEE1`, though g is empty and she may be on her way to it, and Bob is released.
- A `PARK` at a `GOTO` place changed another's `GOTO` 72 times in the random evenings below.

**5. With no attendant in the tokens file, the broker starts and sends requests to nobody.** This is
minor, since the desk would soon notice. With the lane `exit a1 s1 b1 exit`, send `PARK VAN a1`,
`PARK CY1 b1 cy` and `PARK ANN1 s1 ann`. Take out the desk's line, restart, and have Ann send
`LEAVE ANN1`.

- *Right:* it refuses to start, as it does for a missing driver, or else asks Cy. Rule 11 says "No
  request goes to someone who can't sign in", and the file says that no attendant can.
- *Seen:* it starts with no word of that. Ann gets `BLOCKED ANN1 VAN`, which nobody can be told to
  move, and Cy isn't asked.

### For the owner to decide
These follow the rules as they're written, but could hurt someone.
- **`OUT` where `GONE` was meant leaves a departure standing for ever.** With the lane `exit a1* s1*`,
  Ann at s1 sends `LEAVE ANN1` to go to lunch, and the desk sends `OUT ANN1` ("may come back"). She
  has `NOPLACE` in an empty garage. After `PARK ANN1 s1 ann`, Bob arrives and gets `NOPLACE`, and if
  he parks at a1, he's asked to move for the trip that she has already made.
- **One missed request can count against a driver for days.** Silence lasts as long as the batch, and
  one departure like that keeps the batch open. It outlasted the driver's `GONE`, his return and his
  own `LEAVE CY1 480`. Three cars were then moved for Ann, where his alone would have done.
- **A car that leaves can cost another its `GOTO`.** A route moves to the way that has just opened, a
  car is released, and a place that was given is no longer allowed. An expected `GONE` or `OUT`
  changed somebody's `GOTO` about once in 40 of the random evenings.
- **A layout whose lines end in a bare CR is read as one lane, with no warning.** With `exit a1 s1`
  and `exit b1`, a car at s1 is told `CLEAR` though a1 is taken. CRLF, tabs and a BOM are fine.

### What I tried, and found nothing else in
- About 129,000 random evenings of visitors' cars on 6 to 70 places, in which cars drove out, left and
  parked just as they were told, a third of them with refusals and changes of mind mixed in. Doing as
  told never undid a `CLEAR`, parking at a `GOTO` place always ended the move, no plan had a car to
  spare, and the fewest cars were disturbed (checked with up to 14 that could be).
- On bug 2: with no silent driver, a `WANT` for a parked car took no place away, and had no car asked
  that wasn't leaving. It did sometimes swap a list for another, even with just seven cars.
- Data saved by the builds of 8dd27c0, 9138dc5, 119ad97 and 9429f4a in the middle of a batch, and then
  a new layout without the place that a car was staying out of.
- Writes that fail, by a limit on file size, for commands and for the timer, and then work again. I
  didn't fill a real disk.
- 60 kills and shutdowns during two million `PARK`s from four attendants, which lost none that had
  been answered, and a broker that was frozen for longer than `--patience` with a `CAN` waiting.
- 9,935 subscribed drivers, 2,000 of them with a notice due, and then 150 seconds of quiet. And 2,000
  arrivals who all choose at once, on about 10,000 links, which took 0.9 s.
- Tokens that are repeated, hashed or not ASCII, and flags that are zero or negative.

I didn't try a public address, or setting the clock.
