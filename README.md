# Who Is Blocking My Car
This is a broker for a garage that parks cars in its aisles. When a driver wants to leave, it tells
just the people whose cars must move, and in what order.

Attendants publish each car's place over TCP. When a driver announces that they're leaving, the
broker finds the way out that disturbs the fewest cars, and asks those drivers to move, or the
attendants if they hold the keys. Departures that are close in time are planned together, as one
*batch*. The broker tries another route when someone can't come, doesn't answer or doesn't turn up.
It can also tell each car that's outside where to park. Everything is saved, so a restart loses
nothing.

## Trying it
Build the broker, describe a garage and its people, and start it:

```sh
stet build
cat > garage.txt <<END
# Each line is a lane that can be driven either way. Each word is a place for one car.
exit a1 hub b2 b1 exit
s1 hub s2
END
cat > tokens.txt <<END
# A name, a role (1 for an attendant, 0 for a driver) and a token.
desk 1 example-token-for-desk
ann 0 example-token-for-ann
bob 0 example-token-for-bob
cy 0 example-token-for-cy
END
tmp/main --listen 127.0.0.1:7000 --layout garage.txt --tokens tokens.txt
```

It prints three warnings, which you can ignore for now, and then `listening on 127.0.0.1:7000`.

Open one connection each for the desk, Ann and Bob, with a line client such as `nc 127.0.0.1 7000`.
Below, `>` is a line to send and `<` is one that comes back, though the times will be your own. The
desk parks Ann behind Bob on the short aisle, and behind two other cars on the long one:

```text
desk> HELLO example-token-for-desk
desk< OK
desk> PARK ANN1 s1 ann
desk< OK
desk> PARK BOB1 a1 bob
desk< OK
desk> PARK CY1 b1 cy
desk< OK
desk> PARK VAN b2
desk< OK
bob> HELLO example-token-for-bob
bob< OK
bob> SUBSCRIBE
bob< PARKED BOB1 a1 bob
bob< OK
ann> HELLO example-token-for-ann
ann< OK
ann> SUBSCRIBE
ann< PARKED ANN1 s1 ann
ann< OK
```

Ann wants to leave. Only Bob is asked to move, and he says that he's coming. If he sent `CANT BOB1`
instead, or nothing for two minutes, Ann would be given the long aisle.

```text
ann> LEAVE ANN1
ann< BLOCKED ANN1 2027-01-09T17:00:00.000Z BOB1
ann< OK
bob< MOVE 1 BOB1 turn 1 for ANN1 at 2027-01-09T17:00:00.000Z
bob> CAN BOB1
bob< OK
```

The desk sees Bob drive out, which clears Ann's way. Once she has gone, he's released and parks
again.

```text
desk> OUT BOB1
desk< OK
ann< CLEAR ANN1 2027-01-09T17:00:00.000Z
bob< OUTSIDE BOB1 bob
bob< UPDATE 1 BOB1 stay out for ANN1 at 2027-01-09T17:00:00.000Z
desk> GONE ANN1
desk< OK
ann< GONE ANN1
bob< RELEASE 1
desk> PARK BOB1 a1 bob
desk< OK
bob< PARKED BOB1 a1 bob
```

Stop the broker with Ctrl-C. It has saved the cars in the folder `data`, so delete that to start
afresh.

## Running it for real
The broker reads its layout and its tokens when it starts.

In the layout, `exit` is the street. **The layout's lines have to end in LF or CRLF.** With bare CRs
the file is read as one lane, with no warning, and a blocked car can be told `CLEAR`.

Make each token from 16 random bytes. There's no TLS, so keep the broker on a network that you
trust. A public address may try 30 wrong tokens, and then one every two seconds. Local and private
addresses aren't limited, so behind a proxy nobody is. Nor is a token of 16 bytes or more, so that
other people's guesses can't lock its owner out.

| Flag | Default | Meaning |
|-|-|-|
| `--data` | `data` | The folder for the broker's state |
| `--notice` | `5m` | How long before a departure its blockers are asked |
| `--window` | `5m` | How much later a departure can be, and still share another's batch |
| `--patience` | `2m` | How long a driver has to answer, before another route is tried |
| `--grace` | `10m` | How long a driver who is `COMING` has to move a car, once it has turn 1 and its time has come |

### The warnings of a first start
- `the data folder has no store` and `a new empty one was created` are expected the first time. From
  then on, set `DATA_THERE=1` in the environment. The broker will then refuse to start if its data
  is missing, where it would otherwise start with an empty garage.
- `the server doesn't know of any backup` is repeated at every start. `stet deploy backup` writes a
  tool that copies the data while the broker runs. Set `BACKUP_SENT` to the folder where that tool
  leaves its receipt, or to `none` if you need no backup or make your own.

You can also back up the data by copying its folder while the broker is stopped. Do that before you
upgrade, since a newer broker opens an older one's data, but an older one may refuse a newer one's.

### Exit codes
| Code | Meaning |
|-|-|
| 0 | The broker was stopped by SIGTERM or Ctrl-C. |
| 1 | Something else failed. For example, the port is in use, or the first plan can't be saved. |
| 2 | A flag, the layout or the tokens file can't be used, or `DATA_THERE` is set and there's no data. |
| 3 | Another broker is using the data. |
| 4 | The data is damaged, or a newer broker saved it in a form that this one can't read. |
| 101, 102, 143 | The broker crashed, ran out of memory, or was stopped in the middle of a write. |

It also exits with 2 if the tokens file has no attendant, even for an empty garage, if a parked
car's place isn't in the layout, or if any car names a driver who isn't a driver in the tokens file.
It says which, and leaves what's saved as it was.

### Removing a driver
1. With their line still in the tokens file, send `GONE` for each of their cars, parked or outside,
   whoever has the keys. Or `PARK` it again, with another driver or with none. An attendant's
   `SUBSCRIBE` lists the cars.
2. Take out their line, and restart the broker.

To shut them out meanwhile, change the token on each of their lines and restart. The broker can't
tell that they don't know the new one, so it asks them to move any car whose keys they still hold.

## The protocol
Each command is a line that begins with a word in capitals. It's answered by `OK` once it's on disk,
or by `ERR` and a word that says why not.

| Command | From | Meaning |
|-|-|-|
| `HELLO token` | anyone | Signs in. It has to come first, and only once. |
| `SUBSCRIBE` | anyone | Sends how things stand, then `OK`, and from then on each change. Drivers follow their own cars, and attendants all of them. |
| `PARK plate place [driver [KEYS]]` | attendants | The car is here. `KEYS` says that the attendants have its keys. With no driver it's a visitor's, and the attendants see to it. |
| `ARRIVE plate [driver [KEYS]]` | attendants | A new car is outside. |
| `OUT plate` | attendants | It has driven out, and may come back. |
| `GONE plate` | attendants | It has left, which ends its departure. |
| `LEAVE plate [minutes]` | its driver, or attendants | It's leaving now, or in up to 1,440 minutes. |
| `STAY plate` | its driver, or attendants | It isn't leaving after all. |
| `WANT plate [place]` | its driver, or attendants | It wants this starred place, until another `WANT`, `GONE` or a change of driver. With no place, that's withdrawn. An outside car chooses again, and no list changes. |
| `CAN plate` | whoever has its keys, or attendants | I'm coming, or I take back my `CANT`. |
| `CANT plate [minutes]` | whoever has its keys, or attendants | Nobody can move it for 30 minutes, or for 1 to 1,440. |

A subscriber is sent these notices, which may come between a command and its answer. They tell of
the latest state, so a client that's slow or was offline skips what has been overtaken.

| Notice | Meaning |
|-|-|
| `PARKED plate place [driver [KEYS]]`, `OUTSIDE plate [driver [KEYS]]`, `GONE plate` | Where the car is. |
| `GOTO plate place`, `NOPLACE plate` | Where an outside car should park, even if it's to `stay out` of its old place. It has none if no place is allowed or its departure is in the batch. `PARKED` or `GONE` ends this. |
| `PLANNED plate time`, `STAYING plate` | Its departure is too far off to ask anyone yet, or was called off. |
| `BLOCKED plate time plate…` | It can leave once these cars have driven out, in this order. None of them could be left off the list. |
| `CLEAR plate time`, `STUCK plate time` | It has an empty way out, or every route has a car that nobody can come for. |
| `MOVE n move, move…` | This is your request number n. A move is `plate turn 1`, `plate turn 2 after plate` or `plate stay out`, followed by `for plate at time`, the earliest departure that needs it. |
| `UPDATE n move, move…` | The same request now has just these moves. A car that's no longer listed isn't needed. |
| `RELEASE n` | Request n is over, and so is any before it. |
| `AWAY plate time`, `BACK plate` | Nobody can move the car until then, or that has ended. |
| `DRIVER name ASKED`, `COMING`, `SILENT` or `IDLE` | For attendants: whether a driver has answered. `SILENT` means that their patience or grace has run out. |

A driver has one request open at a time, but may be asked again after a release, even in the same
batch. A later change, such as a refusal on the other route, can make their car needed again.

These are the words that can follow `ERR`:

| Word | Meaning | Closes the connection |
|-|-|-|
| `bad_token` | The first line wasn't `HELLO` with a valid token. | yes |
| `busy` | This address has tried too many wrong tokens, or the broker has no room for another connection. | yes |
| `unknown_command` | The line isn't a command. | yes |
| `too_long` | The line has over 512 bytes. | yes |
| `down` | The change may not have been saved, as when the disk is full. | yes |
| `bad_arguments` | A word is missing or extra, or isn't a valid plate, name or number of minutes. | no |
| `too_fast` | The driver has sent more than 60 commands in a minute. | no |
| `not_allowed` | A driver sent a command that's only for attendants, whatever its plate, or answered for a car whose keys the attendants have. | no |
| `no_such_car` | The plate is unknown, or a driver has named someone else's car. | no |
| `no_such_driver` | `PARK` or `ARRIVE` names someone who isn't a driver in the tokens file. | no |
| `no_such_place` | The place isn't in the layout, or `WANT` names one that has no star. | no |
| `place_taken` | Another car is parked there. | no |
| `already_here` | `ARRIVE` names a car that's parked or outside already. | no |
| `full` | The broker knows of 10,000 cars already. | no |

A plate is up to 16 letters, digits and hyphens, in either case. A name of a place or a person is up
to 32 of `a-z 0-9 - _ .`. A layout may have 2,000 places and 10,000 links between them.

### Drivers who don't answer or don't come
A driver whose patience or grace runs out is *silent*, until they answer, one of their cars drives
out or the batch is over. Nobody waits for a silent driver if they have a route without one, even if
that disturbs more cars.

If all your routes have silent drivers, you get one whose drivers haven't run out of time since your
departure joined the batch. They're asked, and have their whole patience again. **Once each of your
routes has a driver who has run out of time since you joined, the trying stops.** You keep the route
that ranks best, and its requests stay open, until something else changes. Send `LEAVE` again to
have them all tried afresh.

After a restart, drivers who were being waited for get all of their time again.

### Sending cars to places
Put a `*` after any mention of a place in the layout, other than `exit`, to let cars be sent there.
Each outside car then has a `GOTO` or a `NOPLACE`. A layout with no stars gets neither.

To try this, delete `data`, and start the broker with this layout:

```text
exit a1* a2* a3*
a1 s1*
a2 s2*
```

Once the desk has signed in and Ann has subscribed, she arrives, and then asks for the place that
has a charger:

```text
desk> ARRIVE ANN1 ann
desk< OK
ann< OUTSIDE ANN1 ann
ann< GOTO ANN1 a3
ann> WANT ANN1 s1
ann< GOTO ANN1 s1
ann< OK
```

A car is sent to the place that's in the way of the fewest parked cars, not counting those that have
said they'll leave after it. So it helps to send `LEAVE` with a rough time on arrival. It keeps that
place until it's no longer allowed, or until a `LEAVE`, `STAY` or `WANT` for that car. Leaving comes
first: lists and requests take no notice of the places that are given, and `PARK` takes any empty
place. But a car that parks where it was sent doesn't cost another its place. To *spare* that place,
a tie between routes may go the other way, and a car that has driven out may stay out longer.

A car that wants a place takes it whenever it chooses one, however many parked cars it's in the way
of. It chooses as usual if the place is taken, given or kept for another car, has no empty way in,
or would shut out a car that has been sent somewhere or is leaving. A wish reserves nothing, so send
`WANT` again to try for a place that has come free. NOTES.md has the exact rules.

## What to watch out for
- **Send `GONE`, not `OUT`, for a car that has left,** even if it'll be back after lunch. A
  departure never runs out, and `OUT` doesn't end it. The car gets `NOPLACE`, and once it's parked
  again, others are asked to move for a trip that it has already made. `STAY` puts that right.
- **One missed request can count against a driver for days.** Silence lasts as long as the batch,
  even through the driver's `GONE` and return, and one forgotten departure keeps the batch open.
- **One wish can close the garage to arrivals.** If an outside car wants the only way in, and is
  sent there, later arrivals get `NOPLACE`. That never times out, and no notice gives the reason.
- **A car that's on its way to a place can lose it.** A car that parks anywhere but where it was
  sent may shut it out, even a released one that goes back to its old place. So may an expected
  `GONE` or `OUT`, if a route moves to the way that has just opened.
- **Stars tell a driver a little about other cars.** From their own `GOTO`, they can infer which
  places are empty, and when the cars near them are leaving. `WANT` lets them try any starred place.

## What's proved
The proofs are about what's saved, and each person's view of that. They cover the calls that return,
and take the store's word for its tables. They rely on two things that are checked as the broker
runs: no two cars are at one place, and each parked car's place is in the layout. src/promises.stet
defines their terms.

These hold of every plan, and a `WANT`, which makes no new plan, keeps them true:
- **The order works.** Each car on a `BLOCKED` list can drive out in its turn, and then so can the
  departing car. A `CLEAR` car has an empty way, or is outside already.
- **Every listed car is really in the way.** A car in the batch that has an empty way is `CLEAR`,
  and a `STUCK` one couldn't be freed by moving every car that someone can come for. Every departure
  that's due is in the batch.
- **A `CANT` is respected.** It covers every car whose keys that driver has at the time, and no list
  has such a car. While the car has the same driver and keys, only `CAN` or another `CANT` can end
  it early.
- **The right person is asked.** Each listed car is in the request of whoever has its keys, once,
  with the turn that it has in every list. A request has nothing else but outside cars of theirs
  that are to stay out. It keeps its number while it has moves, and ends when it has none.
- **A driver who is coming is timed just while they have a turn 1 move whose time has come.**
- **Each car that's sent somewhere can park there.** Its place is starred, empty, given to no other
  car, and not recorded as kept for a departure or another car. With a car at every given place,
  each of them has an empty way in, and every list still works.
- **Nobody has `NOPLACE` while a place is allowed for them,** unless their departure is in the
  batch. If the layout has stars, just the outside cars have `GOTO` or `NOPLACE`.
- **A car keeps its place while that's still allowed** beside those that were given already, so it's
  never lost to another car's new place or wish. The exceptions are a `LEAVE`, `STAY` or `WANT` for
  that car, and its joining the batch.

These are proved too:
- A start saves a new plan before it serves anyone, and the requests are right from then on,
  whatever had been saved. That plan makes nobody silent, if `--patience` is more than zero.
- No change drops an open request without a release. However far behind a client is, it's due one
  `MOVE` for an open request that's new to it, and a `RELEASE` if the one that it knows of has
  ended. It's never due a `RELEASE` for one that's still open.
- A driver's command can't change where any car is or who has its keys, or someone else's time of
  departure, `CANT` or wish.
- A car's wish is what its last accepted `WANT` said, until it's gone or has another driver. A
  `WANT` changes no list, request or clock, and a parked car's changes nobody's directions.
- A driver's view has just their own cars and their own request, and a connection only views and
  acts as the person who signed in. Whether a driver gets `no_such_car`, `no_such_place` or
  `not_allowed` depends only on the command, their own car and the layout.
- A token is only ever checked as a try that counts toward its client's limit on guesses.
- Every lane can be driven both ways, and no two names stand for the same place.

## What's only tested
- **The fewest cars are disturbed.** The search is compared with a model that tries every set of
  cars. It's exact for up to eight blocked departures. For more it may miss the best plan, but asks
  for no car that its plan could do without.
- **The search's plan is always used.** A proved review checks it on every call. If one ever failed,
  each car would take its own best way out. That keeps the proved rules, but may disturb more cars,
  and wouldn't try silent drivers in turn or spare places.
- **Drivers fall silent just when their time has run out,** and not for a shutdown or an outage.
  This includes what starts the grace again, going round silent drivers, and trying them in turn.
- **The right cars stay out.** The lists still work if every released car comes back, and no car is
  kept out if they'd work with it back, unless that spares a place. They aren't always the fewest
  that could be. The proofs about places rely on this record of which ones are being kept.
- **Parking at a `GOTO` place, or making a wish, leaves the other cars' places allowed,** and no
  more cars are asked to move for that. Stars change no other notice unless a place is being spared.
- **Each car picks the right place, in the right order.** That's compared with a plain version of
  the rules.
- **The right lines are sent.** This includes each `UPDATE`, and that a move names the earliest
  departure that needs it. Each line to a driver is checked against what they may know, and two
  garages with no stars that differ only in other people's secrets send a driver the same bytes.
- **Commands do what they say,** apart from what's proved of `CANT` and `WANT`. So do reading the
  files, signing in, refusing the 31st guess, the other errors, and refusing to start.
- **Later departures join the batch on time, and the broker recovers** from crashes and a full disk,
  and opens an older broker's data.
- **A command takes under a second** with 2,000 places and 50 cars outside.

A full disk and a public address have only been simulated. Nothing checks what happens if the clock
is set, or whether the time that an answer takes gives anything away.

## The code
- **main**, **talk**, **protocol**, **people** and **timer** start the broker, serve connections and
  watch the clock.
- **commands** edits the saved **state** (**cars**, **requests**, **answers**). **dispatch** then
  plans again for the **batch**: it surveys the **floor**, works out each departure's **needs**, and
  hands out the **moves**. **feed** tells each subscriber what has changed.
- The planner is given a **problem**, with the tolls in **spots** and the limits from **silence**.
  **choice** picks the cars by the **exact** or the **quick** search, and has **detours** keep
  needless ones off each list. **sparing** may pick again, to save the places that are given.
  **routes** then finds each way out by a **search** of the **layout**, and has **review** check it.
- **parking** then gives each outside car a place. **room** says which are allowed, and **ranking**
  which is best.
- **promises** states the rules in terms of cars, and **ways** in terms of the planner's routes. The
  lemmas are in src/proofs/.

A module's own tests are beside it. The tests in src/scenes/ run the whole broker on a simulated
network, disk and clock. Those in src/days/ play random days, and judge them by the lines that are
sent. The scripts in test/ run the built broker on the largest garages. To check everything, run
`stet prove --thorough` and then `stet test --thorough --scripts`.
