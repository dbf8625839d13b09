# Notes

## Open questions
- **Does a car "drive out" only by `OUT`?** That's how it's read, as it already was for a silent
  driver. So `GONE`, or `PARK` at another place, doesn't start the grace again for the same driver's
  next car, and nor does a second `OUT` for a car that's outside already.
- **Is the broker "down" while it runs but can't save?** Only a start gives drivers their time
  again. So a driver whose `CAN` gets `ERR down` from a full disk may be silent once there's room.
- **Should long tokens be limited too?** One of 16 bytes or more is always checked, so that guesses
  from a shared address can't lock its owner out. That's only safe if it's random.

## Rules that must always hold
1. If the listed cars leave in the stated order, each of them can drive out, and then so can I.
2. I'm asked to move only if my car has to, on the way out that disturbs the fewest cars. That's
   exact for up to eight blocked departures, and a larger batch gets a plan with no car to spare. If
   the attendants hold my keys, they're asked and I'm not.
3. However many departures I block, I have one request open at a time. I'm only asked again after
   being told that it's over, which may be in the same batch.
4. If I was asked to move, I'm told when that's no longer needed, even if I was offline or the
   broker was restarted.
5. If I've said that I can't come, no way out depends on a car whose keys I held when I said it. It
   covers only those, and not one that's parked in my name or handed back to me later. Nobody is
   told that they're stuck while another route exists.
6. Only attendants say where a car is, and no other driver can follow my car or speak for it.
7. If my departure is in the batch and there's an empty way from my car to the exit, I'm told
   `CLEAR`.
8. When I'm told `BLOCKED`, every listed car is really in my way: if all the others on my list drove
   out and that one stayed, I still couldn't leave.
9. If another route exists, a single `CAN` never keeps me waiting without limit.
10. I'm never counted as silent for time when the broker was down, or, once I've said `CAN`, for
    time when I couldn't or needn't yet move.
11. No request goes to someone who can't sign in. The broker takes the tokens file's word for that.
12. Wrong tokens from a public address are limited, if they're shorter than 16 bytes.

## Other rules
- A car that moves drives out through the exit and waits there. If an attendant finds it a free
  place instead, the broker plans again from that.
- Departures are "close in time" within five minutes, unless a flag says otherwise.
- Plans are ranked by the fewest cars of silent drivers, then the fewest cars that weren't leaving
  anyway, then the fewest cars that haven't been asked yet, then the fewest cars that move, and last
  the fewest places that cars are kept out of. Rules 7 and 8 come before that last count. It needn't
  be exact, so long as no car is kept outside when every list would work with it back.
- There's one batch at a time. A departure joins it at once when it's due, or within the window of
  one that is, and stays until `GONE`, `STAY` or another `LEAVE`. It never runs out, since only
  people can see whether the car has gone.
- A driver whose car is in the batch is still asked to move it if it blocks another, even a few
  minutes before they meant to leave.
- Nobody is asked to move for a car that's stuck. It's tried again after every change.
- A car that has moved stays in its request, as `stay out`, until no route crosses its place. It's
  released if another empty way serves as well, or if a blocked departure takes a better route.
- A released car is expected back at its place until it's parked or gone, another car is parked
  there, or the batch is over. If a route has to cross that place, the car gets a new request to
  `stay out`. In the last count of the ranking, such a place counts as 100. The place of any other
  car that's outside is simply free.
- A driver's `CAN` or `CANT` covers every parked or outside car whose keys they hold at the time. A
  change of driver or keys ends a car's `CANT`, and a change of driver ends its departure.
- A silent driver is avoided until they answer, one of their cars drives out or the batch is over,
  but is still asked if there's no other route. Attendants never count as silent, and nobody has to
  answer just to `stay out`.
- A driver who has said `CAN` or driven a car out counts as coming until their request ends, they
  say `CANT` or their grace runs out. After either of the first two, they have to answer again if
  they're asked to move. After the last, they're silent.
- A driver's grace runs only while their request has a `turn 1` move whose time has come. It starts
  from nothing whenever it begins to run, at each `CAN` for them, and when a car whose keys they
  hold drives out. No other change starts it again.
- At startup, everyone whose patience or grace was running gets the whole of it again. Someone who
  was silent stays so, and the times of departures and of `CANT`s don't move. The broker counts as
  down from the moment that a shutdown begins. If it can't save those new times, it exits with 1.
- `SUBSCRIBE` repeats the person's last `RELEASE` and any open `MOVE`, with the same numbers.
- A driver gets `no_such_car` for someone else's car, and is told only the plates of those in the
  way and of the car that they're blocking, with the time to move by. A command that only attendants
  may send gets `not_allowed`, whatever its plate.
- A driver may know the time of a departure that they block, and may infer things from their own
  notices, so long as no line says who. `STUCK`, for one, shows that somebody can't come.
- `PARK` refuses a driver who isn't in the tokens file. Each name there has one role, so an
  attendant who drives needs a second name. A token whose role isn't 0 or 1 never signs in.
- The broker won't start if a parked car's place is missing from the layout, or if any car names a
  driver who isn't a driver in the tokens file. That goes for parked and outside cars, with or
  without `KEYS`, and nothing that's saved changes.
