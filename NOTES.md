# Notes

## Rules that must always hold
1. Every required option is in the header, or the call fails. It doesn't fail for lack of room if some order would fit.
2. Every option starts where its alignment rule says, and no option overlaps another, runs past the room or is larger than its format allows, entries included.
3. An option comes after all those it depends on, and never shares a header with one that it excludes.
4. No legal header is worth more, and none that's worth as much is shorter, unless the plan says that it's from a short list.
5. Nothing is lost or sent twice. Each option and each entry is either in the header or returned as waiting.
6. Every byte of the header is an option's or is filler, and nothing outside the header is touched.
7. A remembered plan is the one that a fresh search would give.
8. A failure names a problem that the request really has.

With an outbox, those rules are about the packet's own options and the outbox's together. The due options that were taken count as required, and a repeat that's left out isn't returned as waiting. These hold too:

9. Every option and entry, whenever it was put in, is sent exactly once, is withdrawn, or is still waiting. Entries keep their numbers and go in that order, and only a marked repeat goes again.
10. No header that has the due options taken is better, or if the plan is from a short list, none from that list is. Being due never makes a call fail for lack of room or for a conflict.
11. Nothing starves, short list or not. If the same request keeps succeeding, every waiting option and entry is in time sent or blocked, whatever options or entries are put in after it.
12. A call that fails or is refused changes nothing, and counts as no packet. Nor does asking what's blocked change anything. Putting in entries counts as no packet.
13. An outbox never holds more than 64 options, waiting ones and repeats together.
14. A packet is from a short list only if its search gives up, or its own options and the outbox's together are more than 64. It only fails for those reasons if they hold in making or using the short list too.
15. A packet's time, on average, and the memory that remembering it takes, don't grow with entries that couldn't fit in it.

## Other rules
- An option needs all that it depends on to be in the same header, so it waits if one of those is left out or wasn't offered. There's no rule that only fixes the order.
- A required option has to carry only its minimum of entries.
- The shorter header is the one that's shorter after padding to a whole word.
- An option with no value is sent only if it takes the place of filler, or if another option needs it.
- Which of two headers is chosen when they tie on value, length and filler isn't specified, but the same request always gives the same one. The order of the request's list isn't kept in the header.
- A request that has several problems fails with any one of them.
- A cycle of dependencies fails the call, even among options that aren't required, since they would wait forever.
- An option that's offered with fewer entries than its minimum waits, or fails the call if it's required. The minimum is 1 unless it's given.
- An exclusion works both ways. One that names the option itself, or an id that wasn't offered, is ignored.
- A header with no options is still padded to a whole word, and the call fails if there's no room for that.
- A planner forgets the request that was used longest ago. Two requests are the same only if all their fields are equal, including the order of the options.

## Other rules of an outbox
- A plan lists the packet's own options that wait first, and then the outbox's, in the order in which they were put in. One that has sent entries keeps its place in that order, and is never listed as waiting whole.
- An option's own value counts in each packet that carries some of its entries, and its minimum applies to each. So it's blocked once fewer than its minimum are left.
- An option whose list of entries is empty counts as having no entries, until it's given some. If it's sent before that, it's no longer waiting and can't be given any.
- Putting in no values is refused whenever putting in some would be.
- An option only loses its turn to a later one that's due, and was first left out while due before the option's first unsent entry was put in. That counts even if the later one was blocked. It's then tried just after the last such option, so also after any between them. One that has sent nothing yet never loses its turn.
- A repeat keeps its dependencies and exclusions. Like any option with no value, it may be sent just to take the place of filler.
- A repeat can't be withdrawn, since it isn't waiting. It's dropped as soon as nothing waiting depends on it, and an option that's put in after that doesn't bring it back.
- A chain of dependencies doesn't keep a repeat if it passes through a packet's own option, or one that has sent its last entry.
- An option that replaces a repeat is a new one, and goes last in the order. A full outbox accepts it, since it then holds no more than before. A cycle through a repeat is refused like any other.
- An option that could be refused for several reasons is refused for any one of them.
- A search that gives up while it's deciding whether a due option can go counts as the packet's search giving up.
- The due options on a short list keep the turns that they have in the whole outbox, including any that are there only because something depends on them.
- An outbox's `too_many_options` counts the options that were too many: the packet's own, or those that one option needs, or the short list with the packet's own.
- An outbox remembers a packet by its request, what the outbox offered, and which options were due in what order. Entries after the first that couldn't fit don't count. Asking what's blocked always searches, and isn't remembered.
