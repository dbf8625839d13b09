# Notes

## Open questions
SPEC.md is a brief, so these are guesses that the owner may want to change.
- **Where does a car go when it moves?** The broker assumes that it drives out through the exit and
  waits there. If an attendant finds it a free place instead, the broker plans again from that.
- **What is "close in time"?** Five minutes, unless a flag says otherwise.
- **May a driver be asked twice in one batch?** Only after being told that the first request is
  over. A later change, such as a refusal on the other route, can make their car needed again.

## Rules that must always hold
1. If the listed cars leave in the stated order, each of them can drive out, and then so can I.
2. I'm asked to move only if my car has to, on the way out that disturbs the fewest cars. If the
   attendants hold my keys, they're asked and I'm not.
3. However many departures I block, I have one request.
4. If I was asked to move, I'm told when that's no longer needed, even if I was offline or the
   broker was restarted.
5. If I've said that I can't come, no way out depends on my car. Nobody is told that they're stuck
   while another route exists.
6. Only attendants say where a car is, and no other driver can follow my car or speak for it.
