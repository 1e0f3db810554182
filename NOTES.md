# Notes

## Open questions about the spec
- **Should a packet's own option be allowed the id of a repeat?** A repeat is offered with the packet's options, so today the call fails for the repeated id, as it does for a waiting one. The alternative is for the packet's option to stand in for the repeat.
- **Does a chain of dependencies keep a repeat if it passes through an option that isn't in the outbox?** That's a packet's own option, or one that has sent its last entry. Today it doesn't, since the outbox keeps neither.
- **Should an outbox refuse its 65th option?** That isn't among the reasons for a refusal, so it's accepted. But a packet fails while its own options, the waiting ones and the repeats are more than 64, and only withdrawing makes the outbox smaller then.

## Rules that must always hold
1. Every required option is in the header, or the call fails. It doesn't fail for lack of room if some order would fit.
2. Every option starts where its alignment rule says, and no option overlaps another or runs past the room.
3. An option comes after all those it depends on, and never shares a header with one that it excludes.
4. No legal header is worth more, and none that's worth as much is shorter.
5. Nothing is lost or sent twice. Each option and each entry is either in the header or returned as waiting.
6. Every byte of the header is an option's or is filler, and nothing outside the header is touched.
7. A remembered plan is the one that a fresh search would give.
8. A failure names a problem that the request really has.

With an outbox, those rules are about the packet's own options and the outbox's together. The due options that were taken count as required, and a repeat that's left out isn't returned as waiting. These hold too:

9. Every option and entry that's put in is sent exactly once, is withdrawn, or is still waiting. Entries go in order, and only a marked repeat goes again.
10. No header that has the due options taken is better. Being due never makes a call fail for lack of room or for a conflict.
11. Nothing starves. If the same request keeps succeeding, every waiting option is in time sent or blocked, whatever is put in after it.
12. A call that fails or is refused changes nothing, and counts as no packet. Nor does asking what's blocked change anything.

## Other rules
- An option needs all that it depends on to be in the same header, so it waits if one of those is left out or wasn't offered. There's no rule that only fixes the order.
- A required option has to carry only its minimum of entries.
- The shorter header is the one that's shorter after padding to a whole word.
- An option with no value is sent only if it takes the place of filler, or if another option needs it.
- Which of two headers is chosen when they tie on value, length and filler isn't specified, but the same request always gives the same one. The order of the request's list isn't kept in the header.
- A request that has several problems fails with any one of them.
- A cycle of dependencies fails the call, even among options that aren't required, since they would wait forever.
- An option that's offered with fewer entries than its minimum waits, or fails the call if it's required. The minimum is 1 unless it's given.
- An exclusion works both ways. One that names the option itself, or an id that wasn't offered, is ignored.
- A header with no options is still padded to a whole word, and the call fails if there's no room for that.
- A planner forgets the request that was used longest ago. Two requests are the same only if all their fields are equal, including the order of the options.

## Other rules of an outbox
- A plan lists the packet's own options that wait first, and then the outbox's, in the order in which they were put in. One that has sent entries keeps its place in that order, and is never listed as waiting whole.
- An option's own value counts in each packet that carries some of its entries, and its minimum applies to each. So it's blocked once fewer than its minimum are left.
- An option whose list of entries is empty counts as having no entries.
- A repeat keeps its dependencies and exclusions. Like any option with no value, it may be sent just to take the place of filler.
- A repeat can't be withdrawn, since it isn't waiting. It's dropped as soon as nothing waiting depends on it, and an option that's put in after that doesn't bring it back.
- An option that replaces a repeat is a new one, and goes last in the order. A cycle through a repeat is refused like any other.
- An option that could be refused for several reasons is refused for any one of them.
- A packet fails if a search gives up while it's deciding whether a due option can go.
- An outbox remembers a packet by its request, what the outbox offered and which options were due. Asking what's blocked always searches, and isn't remembered.
