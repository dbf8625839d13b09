# Notes

## Rules that must always hold
1. If the listed cars leave in the stated order, each of them can drive out, and then so can I.
2. I'm asked to move only if my car has to, on the way out that disturbs the fewest cars. That's
   exact for up to eight blocked departures, and a larger batch gets a plan with no car to spare.
   Going round silent drivers comes first. If the attendants hold my keys, they're asked and I'm
   not.
3. However many departures I block, I have one request open at a time. I'm only asked again after
   being told that it's over, which may be in the same batch.
4. If I was asked to move, I'm told when that's no longer needed, even if I was offline or the
   broker was restarted.
5. If I've said that I can't come, no way out depends on a car whose keys I held when I said it. It
   covers only those, and not one that's parked in my name or handed back to me later. Nobody is
   told that they're stuck while another route exists.
6. Only attendants say where a car is, and no other driver can follow my car or speak for it.
7. If my departure is in the batch and there's an empty way from my car to the exit, I'm told
   `CLEAR`.
8. When I'm told `BLOCKED`, every listed car is really in my way: if all the others on my list drove
   out and that one stayed, I still couldn't leave.
9. If another route exists, a single `CAN` never keeps me waiting without limit. I'm never kept
   waiting without limit for a silent driver while I have a route whose drivers haven't been tried.
10. I'm never counted as silent for time when the broker was down, or, once I've said `CAN`, for
    time when I couldn't or needn't yet move.
11. No request goes to someone who can't sign in. The broker takes the tokens file's word for that.
12. Wrong tokens from a public address are limited, if they're shorter than 16 bytes.
13. If we park where we're sent, in any order, each of us has an empty way in and a place of our
    own, and none of us loses our place.
14. Parking where we're sent never spoils anyone's `CLEAR` or `BLOCKED` list.
15. Unless I'm leaving, I'm never told `NOPLACE` while a place is allowed for me.
16. Only I and the attendants can say which place my car wants.
17. Someone else's wish never takes away a place that I've been sent to.

## Other rules
- A car that moves drives out through the exit and waits there. If it's parked at a free place
  instead, the broker plans again from that.
- Only `OUT` of a parked car is driving out. `GONE`, `PARK` at another place, `ARRIVE` and `OUT` for
  a car that's outside already don't start anyone's grace again.
- `OUT` for a car that's outside already, even an arrival, still makes a driver who is `ASKED` or
  `SILENT` count as `COMING`.
- Departures are "close in time" within five minutes, unless a flag says otherwise.
- My list never has a silent driver's car if I have a route without one, whatever the other
  departures need, and even if more cars are disturbed. That outranks rule 2 and the ranking.
- If all my routes have silent drivers, my list has none who has run out of time since my departure
  joined the batch, while I have a route without one. That too outranks rule 2 and the ranking. Once
  each route has such a driver, the trying stops and the ranking decides. Another `LEAVE` joins
  anew.
- A silent driver is *tried again* while they're on the list of a departure that joined after they
  last ran out of time. They have their whole patience from when that begins, and stay `SILENT`
  meanwhile, so anyone who has a route with nobody silent still avoids them.
- Plans are ranked by the fewest cars of silent drivers, then the fewest cars that weren't leaving
  anyway, then the fewest cars that haven't been asked yet, then the fewest cars that move, and last
  the fewest places that cars are kept out of. Rules 7 and 8 come before that last count. It needn't
  be exact, so long as no car is kept outside when every list would work with it back, unless that
  spares a given place.
- There's one batch at a time. A departure joins it at once when it's due, or within the window of
  one that is, and stays until `GONE`, `STAY` or another `LEAVE`. It never runs out, since only
  people can see whether the car has gone.
- A driver whose car is in the batch is still asked to move it if it blocks another, even a few
  minutes before they meant to leave.
- Nobody is asked to move for a car that's stuck. It's tried again after every change.
- A car that has moved stays in its request, as `stay out`, until no route crosses its place. It's
  released if another empty way serves as well, or if a blocked departure takes a better route,
  unless that would cost a place that's being spared.
- A released car is expected back at its place until it's parked or gone, another car is parked
  there, or the batch is over. If a route has to cross that place, the car gets a new request to
  `stay out`. In the last count of the ranking, such a place counts as 100. The place of any other
  car that's outside is simply free.
- A driver's `CAN` or `CANT` covers every parked or outside car whose keys they hold at the time. A
  change of driver or keys ends a car's `CANT`, and a change of driver ends its departure.
- A silent driver is avoided until they answer, one of their cars drives out or the batch is over,
  but is still asked for a departure that has no route without one. Attendants never count as
  silent, and nobody has to answer just to `stay out`.
- A driver who has said `CAN` or driven a car out counts as coming until their request ends, they
  say `CANT` or their grace runs out. After either of the first two, they have to answer again if
  they're asked to move. After the last, they're silent.
- A driver's grace runs only while their request has a `turn 1` move whose time has come. It starts
  from nothing whenever it begins to run, at each `CAN` for them, and when a car whose keys they
  hold drives out. No other change starts it again.
- At startup, everyone whose patience or grace was running gets the whole of it again. Someone who
  was silent stays so, and the times of departures and of `CANT`s don't move. The broker counts as
  down from the moment that a shutdown begins. If it can't save those new times, it exits with 1.
- A full disk isn't an outage. So a driver whose `CAN` gets `ERR down` may be silent once there's
  room.
- A token of 16 bytes or more is always checked, however many wrong ones its address has sent.
- `SUBSCRIBE` repeats the person's last `RELEASE` and any open `MOVE`, with the same numbers.
- A driver gets `no_such_car` for someone else's car, and is told only the plates of those in the
  way and of the car that they're blocking, with the time to move by. A command that only attendants
  may send gets `not_allowed`, whatever its plate.
- A driver may know the time of a departure that they block, and may infer things from their own
  notices, so long as no line says who. `STUCK`, for one, shows that somebody can't come.
- `PARK` and `ARRIVE` refuse a driver who isn't in the tokens file. Each name there has one role, so
  an attendant who drives needs a second name. A token whose role isn't 0 or 1 never signs in.
- The broker won't start if the tokens file has no attendant, even for an empty garage.
- The broker won't start if a parked car's place is missing from the layout, or if any car names a
  driver who isn't a driver in the tokens file. That goes for parked and outside cars, with or
  without `KEYS`, and nothing that's saved changes.

### Where outside cars park
- Cars are only sent to places that have a `*` after some mention in the layout. With no stars,
  there's no `GOTO` or `NOPLACE`. Otherwise each outside car has one of them, which is `NOPLACE` if
  no place is allowed or its departure is in the batch.
- A place is *allowed* for a car if all of these hold:
  - It's starred, empty and given to no other car.
  - No car is being kept out of it, and no other car is expected back there.
  - With cars at it and at every other given place, each of those has an empty way from the street.
  - With all those cars there, every `CLEAR` and `BLOCKED` list still works, even with every
    released car's old place taken too. That includes this car's own.
- A car chooses with the given places counted as taken. It picks the place that it wants if that's
  allowed, however many parked cars it's in the way of. Otherwise it picks the allowed place that
  gets in the way of the fewest parked cars, then the one that takes away the empty way to the
  fewest other empty starred places, and then the one that's named first in the layout.
- A place gets in a car's way if it raises the fewest cars between that car and the exit, whoever
  can come. If both cars have a `LEAVE`, one that leaves later than the chooser isn't counted.
- A car keeps its place until that stops being allowed, or until a `LEAVE`, `STAY` or `WANT` for
  that car, whoever sends it. Nothing times out, and it makes no difference if the place that it
  wants comes free.
- A car that gives up its place chooses in its turn, so it may lose the place to one that's ahead of
  it. If it ends up with the same place, nothing is sent.
- After each change, given places are checked first, each against those kept before it, and then the
  other cars choose. Both go in this order: cars that drove out, then arrivals, each with the
  longest outside first. `OUT` for an outside car doesn't alter that. Cars that were outside before
  the broker kept this order come first, by plate.
- Places and order survive a restart. The order is kept even while the layout has no stars.
- Lists and requests are planned as if no place were given, unless places are being spared. A car
  that's to `stay out` may go to its `GOTO` place, and parking there ends its move. `PARK` takes any
  empty place, even an unstarred one or one that's given to another car.
- A `PARK` at the car's `GOTO` place never changes or takes away another car's place. If the usual
  plan would, the given places are *spared*: a tie between routes may go the other way, and a car
  that has driven out may stay out longer. No extra car is asked to move for it. A place may still
  be lost to something that falls due in the same second, such as a departure joining the batch.
- Sparing goes on through later changes and restarts, until the usual plan would cost no place that
  can be spared. If those changes mean that only some can be, they go in the order above.
- `ARRIVE` for a known plate gets `no_such_driver` if that applies, and otherwise `already_here`.
- `GOTO` and `NOPLACE` come after the other notices of cars and requests from the same change.

### Wishes
- `WANT` records the place that a parked or outside car wants, or withdraws that. It's from the
  car's driver, whoever has the keys, or from the attendants. A wish reserves nothing, and no notice
  tells of it.
- `WANT` makes no new plan, so it changes no list or request. For a parked car, it causes no notice
  to anybody. If an outside car gives up a place that was being spared, there's a new plan within a
  second, which spares the places that are given then.
- A wish only gets a place that's allowed, and a released car's old place counts in that. Otherwise
  the `WANT` is still accepted and kept, and the car chooses as if it had no wish.
- A wish lasts through parking, driving out and restarts, until another `WANT`, `GONE` or a change
  of driver. It's ignored while the layout has no such starred place, and never stops the broker
  from starting.
- `WANT` gets `no_such_car` for an unknown plate or someone else's car, and otherwise
  `no_such_place` for a place that's unknown or has no star. A word that can't be a name gets
  `bad_arguments` before either, as in `PARK`. A refused `WANT` changes nothing.
