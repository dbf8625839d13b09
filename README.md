# Who Is Blocking My Car
A garage broker that copies a driver's request to leave to just the people whose cars must move, and
tells them in what order.

Attendants publish each car's place over TCP. When a driver announces that they're leaving, the
broker finds the way out that disturbs the fewest cars, and asks those drivers to move, or the
attendants if they hold the keys. It plans departures that are close in time together, and tries
another route when someone can't come, doesn't answer or doesn't turn up. Everything is saved, so a
restart loses nothing, and drivers who were being waited for get all of their time again.

If the layout marks where cars may be sent, the broker also tells each car that's outside where to
park, whether it has moved for someone or has just arrived. A driver can ask for a particular
place.

A driver has one request open at a time, but may be asked again after a release, even in the same
batch. A later change, such as a refusal on the other route, can make their car needed again.

## Running it
Build it with `stet build`, describe a garage and its people, and start the broker:

    cat > garage.txt <<END
    # Each line is a lane that can be driven either way. Each word is a place for one car.
    exit a1 hub b2 b1 exit
    s1 hub s2
    END
    cat > tokens.txt <<END
    # A name, a role (1 for an attendant, 0 for a driver) and a token.
    desk 1 example-token-for-desk
    ann 0 example-token-for-ann
    bob 0 example-token-for-bob
    cy 0 example-token-for-cy
    END
    tmp/main --listen 127.0.0.1:7000 --layout garage.txt --tokens tokens.txt

For real use, make each token from 16 random bytes. There's no TLS, so keep the broker on a network
that you trust. Both files are read at startup. If the tokens file has no attendant, the broker says
so and exits with code 2, leaving what's saved as it was.

A public address gets 30 wrong tokens and then one every two seconds, and `ERR busy` beyond that.
Local and private addresses aren't limited, so behind a proxy nobody is. Nor is a token of 16 bytes
or more, so that other people's guesses can't lock its owner out.

| Flag | Default | Meaning |
|-|-|-|
| `--data` | `data` | The folder for the broker's state |
| `--notice` | `5m` | How long before a departure its blockers are asked |
| `--window` | `5m` | How much later a departure can be, and still share another's batch |
| `--patience` | `2m` | How long a driver has to answer, before another route is tried |
| `--grace` | `10m` | How long a driver who is `COMING` has to move a car, once it has turn 1 and its time has come |

Connect with any line client, such as `nc 127.0.0.1 7000`. Here `>` is sent and `<` is received, and
the times will be your own:

    desk> HELLO example-token-for-desk
    desk< OK
    desk> PARK ANN1 s1 ann
    desk< OK
    desk> PARK BOB1 a1 bob
    desk< OK
    desk> PARK CY1 b1 cy
    desk< OK
    desk> PARK VAN b2
    desk< OK
    bob> HELLO example-token-for-bob
    bob< OK
    bob> SUBSCRIBE
    bob< PARKED BOB1 a1 bob
    bob< OK
    ann> HELLO example-token-for-ann
    ann< OK
    ann> SUBSCRIBE
    ann< PARKED ANN1 s1 ann
    ann< OK
    ann> LEAVE ANN1
    ann< BLOCKED ANN1 2027-01-09T17:00:00.000Z BOB1
    ann< OK
    bob< MOVE 1 BOB1 turn 1 for ANN1 at 2027-01-09T17:00:00.000Z
    bob> CANT BOB1
    bob< AWAY BOB1 2027-01-09T17:30:20.000Z
    bob< RELEASE 1
    bob< OK
    ann< BLOCKED ANN1 2027-01-09T17:00:00.000Z CY1 VAN

### Drivers who don't answer or don't come
A driver whose patience or grace runs out is *silent*, until they answer, one of their cars drives
out or the batch is over. Nobody waits for a silent driver if they have a route without one, even if
that disturbs more cars.

If all your routes have silent drivers, you get one whose drivers haven't run out of time since your
departure joined the batch. They're asked, and have their whole patience again. **Once each of your
routes has a driver who has run out of time since you joined, the trying stops.** You keep the route
that ranks best, and its requests stay open, until something else changes. Send `LEAVE` again to
have them all tried afresh.

### Sending cars to places
Put a `*` after any mention of a place in the layout, other than `exit`, to let cars be sent there:

    exit a1* a2* a3*
    a1 s1*
    a2 s2*

Each outside car then has a `GOTO` or a `NOPLACE`. A layout with no stars gets neither.

    desk> ARRIVE ANN1 ann
    desk< OK
    ann< OUTSIDE ANN1 ann
    ann< GOTO ANN1 a3

A car is sent to the place that's in the way of the fewest parked cars, not counting those that have
said they'll leave after it. So it helps to send `LEAVE` with a rough time on arrival. It keeps that
place until it's no longer allowed, or until the car's own `LEAVE`, `STAY` or `WANT`. Leaving comes
first: lists and requests take no notice of the places that are given, and `PARK` takes any empty
place. But a car that parks where it was sent never costs another its place. To save that, a tie
between routes may go the other way, and a car that has driven out may stay out longer.

A driver who needs a particular place, such as the one with the charger, can say so:

    ann> WANT ANN1 s1
    ann< GOTO ANN1 s1
    ann< OK

From then on the car takes that place whenever it chooses one, however many parked cars it's in the
way of. It chooses as usual if the place is taken, given or kept for another car, has no empty way
in, or would shut out a car that has been sent somewhere or is leaving. A wish reserves nothing, so
send `WANT` again to try for a place that has come free. NOTES.md has the exact rules.

### Removing a driver
While any car names a driver who isn't a driver in the tokens file, the broker refuses to start. It
exits with code 2, names one such plate and its driver, and leaves what's saved as it was. So:

1. With their line still in the file, send `GONE` for each of their cars, parked or outside, or
   `PARK` it again with another driver or with none. An attendant's `SUBSCRIBE` lists the cars.
2. Take out their line, and restart the broker.

To shut them out meanwhile, change the token on each of their lines and restart. The broker can't
tell that they don't know the new one, so it asks them to move any car whose keys they still hold.

## The protocol
Each command is a line, and is answered by `OK` once it's on disk, or by `ERR` and a word from
src/rejection.stet. The connection is closed after a failed `HELLO`, a line that isn't a command,
one of over 512 bytes (`ERR too_long`), and `ERR down`, which means that the change may not have
been saved.

| Command | From | Meaning |
|-|-|-|
| `HELLO token` | anyone | Signs in. It has to come first. |
| `SUBSCRIBE` | anyone | Sends how things stand, then `OK`, and from then on each change. Drivers follow their own cars, and attendants all of them. |
| `PARK plate place [driver [KEYS]]` | attendants | The car is here. `KEYS` says that the attendants have its keys. With no driver it's a visitor's, and the attendants see to it. |
| `ARRIVE plate [driver [KEYS]]` | attendants | A new car is outside. A known plate gets `ERR already_here`. |
| `OUT plate` | attendants | It has driven out, and may come back. |
| `GONE plate` | attendants | It has left, which ends its departure. |
| `LEAVE plate [minutes]` | its driver, or attendants | It's leaving now, or in up to 1,440 minutes. |
| `STAY plate` | its driver, or attendants | It isn't leaving after all. |
| `WANT plate [place]` | its driver, or attendants | It wants this starred place, until another `WANT`, `GONE` or a change of driver. With no place, that's withdrawn. An outside car chooses again, and no list changes. |
| `CAN plate` | whoever has its keys, or attendants | I'm coming, or I take back my `CANT`. |
| `CANT plate [minutes]` | whoever has its keys, or attendants | Nobody can move it for 30 minutes, or for 1 to 1,440. |

A subscriber is sent these notices, which may come between a command and its answer. They tell of
the latest state, so a client that's slow or was offline skips what has been overtaken.

| Notice | Meaning |
|-|-|
| `PARKED plate place [driver [KEYS]]`, `OUTSIDE plate [driver [KEYS]]`, `GONE plate` | Where the car is. |
| `GOTO plate place`, `NOPLACE plate` | Where an outside car should park, even if it's to `stay out` of its old place. It has none if no place is allowed or its departure is in the batch. `PARKED` or `GONE` ends this. |
| `PLANNED plate time`, `STAYING plate` | Its departure is too far off to ask anyone yet, or was called off. |
| `BLOCKED plate time plate…` | It can leave once these cars have driven out, in this order. None of them could be left off the list. |
| `CLEAR plate time`, `STUCK plate time` | It has an empty way out, or every route has a car that nobody can come for. |
| `MOVE n move, move…` | This is your request number n. A move is `plate turn 1`, `plate turn 2 after plate` or `plate stay out`, followed by `for plate at time`, the earliest departure that needs it. |
| `UPDATE n move, move…` | The same request now has just these moves. A car that's no longer listed isn't needed. |
| `RELEASE n` | Request n is over, and so is any before it. |
| `AWAY plate time`, `BACK plate` | Nobody can move the car until then, or that has ended. |
| `DRIVER name ASKED`, `COMING`, `SILENT` or `IDLE` | For attendants: whether a driver has answered. `SILENT` means that their patience or grace has run out. |

A plate is up to 16 letters, digits and hyphens, in either case. A name of a place or a person is up
to 32 of `a-z 0-9 - _ .`. A layout may have 2,000 places and 10,000 links between them, the broker
knows of up to 10,000 cars, and a driver may send 60 commands a minute.

## What's proved and what's tested
src/promises.stet defines the terms that the claims use. The proofs are about what's saved, and
about each person's view of it. They cover the calls that return, and take the store's word for its
tables.

**Proved, each time that the broker plans,** which is at startup, after every command but `WANT`,
and when time calls for it. `WANT` is proved to keep these true as of the last plan.
- **The order works.** Each car on a `BLOCKED` list can drive to the exit when its turn comes, and
  then so can the departing car. A `CLEAR` car has an empty way, or is outside already.
- **Every listed car is really in the way.** If any one car on a list stayed, the departing car
  couldn't leave, so a car in the batch that has an empty way is `CLEAR`. A car is only `STUCK` if
  moving every car that someone can come for wouldn't free it. Every departure that's due is in the
  batch.
- **A `CANT` is respected.** It's recorded for every car whose keys that driver has at the time, and
  no list has such a car. While the car stays with the same driver and keys, only `CAN` or another
  `CANT` can end it early.
- **The right person is asked.** Each car on a list is in the request of whoever has its keys, just
  once, with the turn that it has in every list. A request has nothing else, apart from cars of
  theirs that are outside and are to stay out for a departure in the batch. Which of those have to
  stay out is only tested.
- **A request ends.** It keeps its number while it has moves, and ends when it has none.
- **A driver who is coming is only timed when it's their turn.** Their clock runs while they have a
  turn 1 move whose time has come. What starts it again, and that they fall silent when the grace is
  over, are only tested. So is trying another route after that.
- **Each car that's sent somewhere can park there.** Its place is starred, empty, given to no other
  car and not being kept for a departure or another car. It has an empty way in even if all the
  others have parked first, where they were sent. A car that parks anywhere else may shut it out,
  even a released one that goes back to its old place.
- **That spoils no list.** With a car at every given place, each `CLEAR` and `BLOCKED` list still
  works in its order. That it would with the released cars back as well is only tested.
- **Nobody has `NOPLACE` while a place is allowed for them,** unless their departure is in the
  batch, and then they're given no place. If the layout has stars, every outside car has `GOTO` or
  `NOPLACE`, and no other car ever does.
- **A car never loses its place to make room for another outside car's new place,** whoever wants
  that. It only loses it at its own `LEAVE`, `STAY` or `WANT`, when it parks, goes or joins the
  batch, or when the place is no longer allowed beside those that were already given. That the
  place stays allowed when another car parks where it was sent, or makes a wish, is only tested.

These rules on places rely on the broker's record of which places are being kept, for a departure or
for a car that's expected back. That this record is right is only tested.

The search for the fewest cars isn't proved. It proposes a plan, and a proved review checks that on
every call. If a proposal ever failed, each car would take its own best way out, which is proved to
keep the same rules but may disturb more cars. It wouldn't try silent drivers in turn, or spare the
places that are given. The tests expect that to never happen.

**Also proved**
- Every lane can be driven both ways, and no two names stand for the same place.
- The plan that's made at startup counts nobody as silent who wasn't already, or as out of time
  again, if `--patience` is more than zero. That a start makes this plan before any other is only
  tested.
- No change is saved that drops an open request without a release, which is also checked each time.
- However far behind a client is, it's due one `MOVE` for an open request that it hasn't heard of, a
  `RELEASE` if the one that it knows of has ended, and no `RELEASE` for one that's still open.
  That it's sent an `UPDATE` when the moves change is only tested.
- A driver's command, with the plan that follows it, can't change where any car is or who has its
  keys, or someone else's time of departure, `CANT` or wish.
- A car's wish is just what its last accepted `WANT` said, until it's gone or has another driver.
  No other command or plan changes it.
- A `WANT` changes no list, request or driver's clock. For a parked car, it changes nobody's
  directions either.
- A driver's view has their own cars and their own request, and nothing else. So the other cars that
  it names are those on their own lists, the one that each of their moves is for, and the one that
  goes just before theirs. A connection only views and acts as the person who signed in, and has no
  other way to read what's saved.
- Whether a driver's command is accepted, or gets `no_such_car`, `no_such_place` or `not_allowed`,
  depends only on the command, their own car and the layout. A bad line, `too_fast` and `down` come
  before or after that, and are only tested. Nothing checks how long an answer takes.
- A client's token is only checked as a try that's put to the library's limit, for that client's own
  address. No other code calls that check, or the library's other checks against the tokens file.
  That the limit then refuses the 31st guess is only tested.

**Checked on every change:** no two cars are at one place, and each parked car's place is in the
layout. The proofs above rely on both.

**Only tested**
- That each list goes round silent drivers, or else round those who have run out of time since its
  departure joined, whenever a route does. That the trying stops if nobody sends anything.
- That the fewest cars are disturbed within those limits, against a model that tries every set of
  cars. The search is exact for up to eight blocked departures in a batch. For more it may miss the
  best plan, but never asks for a car that its plan could do without.
- That the lists still work if every car that was released in this batch comes back, and that no car
  is kept outside if every list would work with it back, unless that's to spare a given place. They
  aren't always the fewest that could be.
- That parking at a `GOTO` place leaves every other car its place, and that no more cars are asked
  to move for that.
- Which allowed place a car picks, including the one that it wants, when it gives that up, and the
  order in which cars choose, against a plain version of the rules that only reads the lines. That
  stars change no other notice unless a place has to be spared, and that parking at a `GOTO` place
  ends a move.
- That a command takes under a second with 2,000 places and 50 cars outside.
- That a move names the earliest departure that needs it.
- Turning a view into lines, and delivering them. Random days are judged by the lines alone, and
  each line to a driver is checked against what they may know. Two garages that differ only in other
  people's secrets have to send a driver the same bytes, if they have no stars. With stars, a driver
  can infer from their own `GOTO` which places are empty, and when the cars near them are leaving.
  `WANT` lets them try any starred place.
- Reading the layout, the tokens and the commands, signing in, and that a command other than `CANT`
  or `WANT` does what it says.
- That a driver falls silent just when their patience or grace has run out, against a stopwatch that
  only reads the lines, and that a shutdown or an outage doesn't count against them.
- That the broker starts just if the tokens file has an attendant, and has every car's driver as a
  driver.
- Which later departures share a batch, timers, and recovery from crashes and a full disk.

## The code
- **main**, **talk**, **protocol**, **people** and **timer** start the broker, serve connections and
  watch the clock.
- **commands** edits the saved **state** (**cars**, **requests**, **answers**). **dispatch** then
  plans again for the **batch**: it surveys the **floor**, works out each departure's **needs**, and
  hands out the **moves**. **feed** tells each subscriber what has changed.
- **routes** is the planner. It uses **choice** to pick the cars, by the tolls in **spots** and the
  limits from **silence**, **detours** to keep needless cars off each list, **sparing** to save the
  places that are given, **search** to find ways through the **layout**, and **review** to check the
  result.
- **parking** then gives each outside car a place. **room** says which are allowed, and **ranking**
  which is best.
- **promises** states the rules in terms of cars, and **ways** in terms of the planner's routes. The
  lemmas are in src/proofs/.
