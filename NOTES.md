# Notes

## Open questions about the spec
- **Does an option need what it depends on to be in the same header?** The spec only says that it "appears after" them. We take it that it does, so an option waits if something that it depends on is left out or wasn't offered. So if it waits while its dependency is sent, it can only go later if that dependency is offered again. There's no rule that only fixes the order.
- **Which entries may an option drop?** The last ones. The caller lists them in the order in which they should go, and gives each a value. A required option has to carry only its minimum.
- **What's the "shorter header"?** Its length after padding to a whole word, since that's what is sent. If that ties too, the header with less filler wins.
- **Should a call's time be limited?** The spec speaks of a small set in a few dozen bytes, but we accept 65,535 bytes, where six options can take five minutes. Today nothing stops such a call. A limit on its steps, or a smaller greatest room, would refuse some requests that now get an answer.
- **Should a search that reaches `max_states` return the best header that it has found?** Today it fails, since the spec promises the best. That can happen when everything fits and only the shortest order is in doubt, as it did for one of five random sets of 32 required IPv6 options. The alternative is a second call that says that its header may not be the best.

## Rules that must always hold
1. Every required option is in the header, or the call fails. It doesn't fail for lack of room if some order would fit.
2. Every option starts where its alignment rule says, and no option overlaps another or runs past the room.
3. An option comes after all those it depends on, and never shares a header with one that it excludes.
4. No legal header is worth more, and none that's worth as much is shorter.
5. Nothing is lost or sent twice. Each option and each entry is either in the header or returned as waiting.
6. Every byte of the header is an option's or is filler, and nothing outside the header is touched.
7. A remembered plan is the one that a fresh search would give.
8. A failure names a problem that the request really has.

## Other rules
- An option with no value is sent only if it takes the place of filler, or if another option needs it.
- Which of two headers is chosen when they tie on value, length and filler isn't specified, but the same request always gives the same one. The order of the request's list isn't kept in the header.
- A request that has several problems fails with any one of them.
- A cycle of dependencies fails the call, even among options that aren't required, since they would wait forever.
- An option that's offered with fewer entries than its minimum waits, or fails the call if it's required. The minimum is 1 unless it's given.
- An exclusion works both ways. One that names the option itself, or an id that wasn't offered, is ignored.
- A header with no options is still padded to a whole word, and the call fails if there's no room for that.
- A planner forgets the request that was used longest ago. Two requests are the same only if all their fields are equal, including the order of the options.
