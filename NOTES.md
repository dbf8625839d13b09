# Notes

## Rules that must always hold
The code cites these by their numbers.

1. If the listed cars leave in the stated order, each of them can drive out, and then so can I.
2. I'm asked to move only if my car has to, on the way out that disturbs the fewest cars. That's
   exact for up to eight blocked departures, and a larger batch gets a plan with no car to spare.
   Going round silent drivers comes first. If the attendants hold my keys, they're asked and I'm
   not.
3. However many departures I block, I have one request open at a time. I'm only asked again after
   being told that it's over, which may be in the same batch.
4. If I was asked to move, I'm told when that's no longer needed, even if I was offline or the
   broker was restarted.
5. If I've said that I can't come, no way out depends on a car whose keys I held when I said it. It
   covers only those, and not one that's parked in my name or handed back to me later. Nobody is
   told that they're stuck while another route exists.
6. Only attendants say where a car is, and no other driver can follow my car or speak for it.
7. If my departure is in the batch and there's an empty way from my car to the exit, I'm told
   `CLEAR`.
8. When I'm told `BLOCKED`, every listed car is really in my way: if all the others on my list drove
   out and that one stayed, I still couldn't leave.
9. If another route exists, a single `CAN` never keeps me waiting without limit. I'm never kept
   waiting without limit for a silent driver while I have a route whose drivers haven't been tried.
10. I'm never counted as silent for time when the broker was down, or, once I've said `CAN`, for
    time when I couldn't or needn't yet move.
11. No request goes to someone who can't sign in. The broker takes the tokens file's word for that.
12. Wrong tokens from a public address are limited, if they're shorter than 16 bytes.
13. If we park where we're sent, in any order, each of us has an empty way in and a place of our
    own, and none of us loses our place.
14. Parking where we're sent never spoils anyone's `CLEAR` or `BLOCKED` list.
15. Unless I'm leaving, I'm never told `NOPLACE` while a place is allowed for me.
16. Only I and the attendants can say which place my car wants.
17. Someone else's wish never takes away a place that I've been sent to.

## Other rules
These add to what README.md says.

### Departures and plans
- There's one batch at a time. A departure joins it at once when it's due, or within the window of
  one that is. It stays until `GONE`, `STAY`, another `LEAVE` or a change of driver.
- Plans are ranked by the fewest cars of silent drivers, then the fewest cars that weren't leaving
  anyway, then the fewest cars that haven't been asked yet, then the fewest cars that move, and last
  the fewest places that cars are kept out of. Rules 7 and 8 come before that last count. It needn't
  be exact, so long as no car is kept outside when every list would work with it back, unless that
  spares a given place.
- A driver whose car is in the batch is still asked to move it if it blocks another, even a few
  minutes before they meant to leave.
- Nobody is asked to move for a car that's stuck. It's tried again in every new plan.
- A car that moves drives out through the exit and waits there. It stays in its request, as
  `stay out`, until no route crosses its place, or until it's parked at a free place instead. It's
  released if another empty way serves as well, or if a blocked departure takes a better route,
  unless that would cost a place that's being spared.
- A released car is expected back at its place until it's parked or gone, another car is parked
  there, or the batch is over. If a route has to cross that place, the car gets a new request to
  `stay out`. In the last count of the ranking, such a place counts as 100. The place of any other
  car that's outside is simply free.

### Waiting for drivers
- A driver's `CAN` or `CANT` covers every parked or outside car whose keys they hold at the time. A
  change of driver or keys ends a car's `CANT`.
- Going round silent drivers, and then trying them in turn, is settled for each departure alone. It
  outranks rule 2, the ranking, and whatever the other departures need. A silent driver is *tried
  again* while they're on the list of a departure that joined after they last ran out of time. They
  stay `SILENT` meanwhile, so anyone who has a route with nobody silent still avoids them.
  Attendants never count as silent, and nobody has to answer just to `stay out`.
- A driver who is `ASKED` or `SILENT` counts as coming from a `CAN`, or from an `OUT` for any car
  whose keys they hold, even one that's outside already. That lasts until their grace runs out,
  their request ends or they say `CANT`. After either of the last two, they have to answer again if
  they're asked to move.
- A driver's grace starts from nothing whenever it begins to run, at each `CAN` for them, and at an
  `OUT` for a parked car whose keys they hold. No other command starts it again.
- The broker counts as down from the moment that a shutdown begins. After a restart, someone who was
  silent stays so, and the times of departures and of `CANT`s don't move. A full disk isn't an
  outage, so a driver whose `CAN` gets `ERR down` may be silent once there's room.

### Where outside cars park
- A place is *allowed* for a car if all of these hold:
  - It's starred, empty and given to no other car.
  - No car is being kept out of it, and no other car is expected back there.
  - With cars at it and at every other given place, each of those has an empty way from the street.
  - With all those cars there, every `CLEAR` and `BLOCKED` list still works, even with every
    released car's old place taken too. That includes this car's own.
- A car chooses with the given places counted as taken. It picks the place that it wants if that's
  allowed. Otherwise it picks the allowed place that gets in the way of the fewest parked cars, then
  the one that takes away the empty way to the fewest other empty starred places, and then the one
  that's named first in the layout.
- A place gets in a car's way if it raises the fewest cars between that car and the exit, whoever
  can come. If both cars have a `LEAVE`, one that leaves later than the chooser isn't counted.
- After each change, given places are checked first, each against those kept before it, and then the
  other cars choose. Both go in this order: cars that drove out, then arrivals, each with the
  longest outside first. `OUT` for an outside car doesn't alter the order, which is kept even while
  the layout has no stars. Cars that were outside before the broker kept it come first, by plate.
- A given place never times out. A car that gives it up chooses in its turn, so it may lose the
  place to one that's ahead of it. If it ends up with the same place, nothing is sent.
- A car that's to `stay out` may go to its `GOTO` place, and parking there ends its move.
- Sparing begins at a `PARK` at the car's `GOTO` place, if the usual plan would change or take away
  another car's place. No extra car is asked to move for it. It goes on through later changes and
  restarts, until the usual plan would cost no place that can be spared. If only some can be, they
  go in the order above. If a `WANT` gives one of them up, there's a new plan within a second. A
  place may still be lost to something that falls due in the same second as the `PARK`, such as a
  departure joining the batch.
- A wish is recorded for a parked or outside car, whoever has its keys, and even if the place isn't
  allowed. No notice tells of it. It lasts through parking and driving out. It's ignored while the
  layout has no such starred place, and never stops the broker from starting.

### Lines and people
- `SUBSCRIBE` repeats the person's last `RELEASE` and any open `MOVE`, with the same numbers.
- `GOTO` and `NOPLACE` come after the other notices of cars and requests from the same change.
- A refused command changes nothing. `bad_arguments` comes before any other reason, `no_such_driver`
  before `already_here`, and for a `WANT`, `no_such_car` before `no_such_place`.
- Of other people's cars, a driver is told only the plates of those in the way, and of the car that
  they're blocking, with its time. They may infer things from their own notices, so long as no line
  says who. `STUCK`, for one, shows that somebody can't come.
- Each name in the tokens file has one role, so an attendant who drives needs a second name. A token
  whose role isn't 0 or 1 never signs in.
