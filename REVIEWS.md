# Reviews

## 2027-01-09, at 7804c98
Two bugs, both seen in the built broker. Times are left out of the lines below.

### Bugs
**1. A driver waits without limit for a silent driver, though she has another route.** It happens
when somebody else in the batch has no way out but past that driver. Start with
`--patience 1h --grace 2s`, and the lanes:

    exit a1 s1 b1 exit
    a1 t1

The desk sends `PARK BOB1 a1 bob`, `PARK CY1 b1 cy`, `PARK ANN1 s1 ann`, `PARK DEE1 t1 dee`,
`LEAVE ANN1` and `LEAVE DEE1`. Both get `BLOCKED … BOB1`. Bob sends `CAN BOB1` once, and never comes.

- *Right:* when Bob is `SILENT`, Ann gets `BLOCKED ANN1 CY1`, and Cy is asked. Rule 9 says "If
  another route exists, a single `CAN` never keeps me waiting without limit". The ranking in NOTES.md
  prefers the shared route, but rule 9 must always hold, and is the owner's own wording.
- *Seen:* the desk gets `DRIVER bob SILENT`, and nothing else happens. A minute later, and after a
  restart, Ann still has `BLOCKED ANN1 BOB1`, and Cy hasn't been asked. `CANT BOB1` or `STAY DEE1`
  gives her the route past Cy at once.
- It's the same if Bob never answers, with `--patience 2s`.
- It also takes away a route that's working. After `STAY DEE1` and `CAN CY1`, another `LEAVE DEE1`
  releases Cy, who was coming, and puts Ann back behind Bob, who is known to be silent.

**2. Someone else's `WANT` takes away a place that a car has been sent to.** This is rare: I only saw
it with silent drivers and more than eight blocked departures. Start with `--patience 2s`, and:

    exit a1 a2 a3 a4 a5 a6
    a1 s1
    a2 s2
    a3 s3
    exit b1 b2 a4
    exit g* c1 t1 b1
    exit z*

The desk sends these, with at least 10 ms between the `LEAVE`s:
1. `PARK BOB1 a1 bob`, `PARK CY1 b1 cy` and `PARK EVE1 z eve`. Then a visitor's car at each other
   place but g, named after it: `PARK A2 a2`, and so on for a3 to a6, s1 to s3, b2, c1 and t1.
2. `ARRIVE ANN1 ann`, which gives `GOTO ANN1 g`.
3. `LEAVE A3`. Wait for `DRIVER bob SILENT`.
4. `LEAVE` for A5, A2, A4 and T1. Wait for `DRIVER cy SILENT`.
5. `LEAVE` for S2, A6, S3 and S1. Wait 10 seconds, in which nothing is sent.

Then Eve sends `WANT EVE1 z`, for the place where she's already parked.

- *Right:* just `OK`. Rule 17 says "Someone else's wish never takes away a place that I've been sent
  to".
- *Seen:* Ann gets `NOPLACE ANN1`, and T1's list changes from `CY1` to `C1`. Until that `WANT`, T1
  was left waiting for Cy, who is silent, though the attendants could have freed it and no other list
  had his car.

### For the owner to decide
These follow the rules as they're written, but could hurt someone.
- **One wish can close the garage to arrivals.** In README.md's starred layout, `ARRIVE ANN1 ann` and
  Ann's `WANT ANN1 a1` give her the only way in. Later arrivals get `NOPLACE`, though the garage is
  empty. That never times out, and no notice tells the desk that a wish is the reason.
- **A released car that goes back to its old place can shut out a car that has been sent.** The lanes
  are `exit a1 s1`, `a1 s2*`, `a1 s3*` and `exit z`, and a car at z keeps the batch open. Bob drives
  out of a1 for Ann at s1, and is released when she's gone. An arrival gets `GOTO CY1 s3`, and then
  `NOPLACE` when Bob parks at a1 again. Lists allow for a released car's return, but ways in don't.

### What I tried, and found nothing else in
- About 26,000 random days of visitors' cars, on 7 to 45 places, judged by the lines alone. Lists
  still worked with released cars back and given places taken, no car was kept out needlessly, and
  the fewest cars were disturbed (checked on up to 12 places). Another's `WANT` took no place away.
- About 10,000 random days with silent drivers and large batches. In about 1 in 160, a `WANT` that
  changed nothing else had new drivers asked to move. One of those led to bug 2.
- An aisle of 2,000 cars that all leave, a full grid with 1,400 departures and 960 cars outside, and
  10,000 cars known. No command that I timed took over 0.6 s, and a restart took 1.5 s at most.
- Eight attendants at once, a driver speaking for another's car, the limit of 60 commands, half a
  line and then a notice or a hang-up, the longest line, odd numbers, huge flags and bad tokens files.
- A kill and restart, a second broker on the same data, data behind a link, and data cut short, which
  is refused with code 4.

I didn't try a full disk or a public address.
