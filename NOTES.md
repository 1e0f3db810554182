# Notes

## Rules that must always hold
With an outbox, these are about the packet's own options and the outbox's together, and the due options that were taken count as required.

1. Every required option is in the header, or the call fails.
2. Every option starts where its alignment rule says, and no option overlaps another, runs past the room or is larger than its format allows, entries included.
3. An option comes after all those it depends on, and never shares a header with one that it excludes.
4. No legal header is worth more, and none that's worth as much is shorter. If the plan says that it's from a short list, that holds among the headers from that list.
5. Nothing is lost or sent twice. Each option and each entry is either in the header or returned as waiting, apart from a repeat that's left out. Whatever is put in an outbox is sent exactly once, is withdrawn, or is still waiting. Its entries keep their numbers and go in that order, and only a marked repeat goes again.
6. Every byte of the header is an option's or is filler, and nothing outside the header is touched.
7. A remembered plan is the one that a fresh search would give.
8. A failure names a problem that the request really has. So a call doesn't fail for lack of room if some order would fit, and being due never causes a lack of room or a conflict.
9. Nothing starves, short list or not. If the same request keeps succeeding, every waiting option and entry is in time sent or blocked, whatever options or entries are put in after it.
10. A call that fails or is refused changes nothing, and nor does asking what's blocked. Only a `next_packet` that succeeds counts as a packet.
11. An outbox never holds more than 64 options, waiting ones and repeats together.
12. A packet is from a short list only if its search gives up, even in deciding whether a due option can go, or if its own options and the outbox's together are more than 64. It only fails for those reasons if they hold in making or using the short list too.
13. A packet's time, on average, and the memory that remembering it takes, don't grow with entries that couldn't fit in it.

## Other rules of a header
- An option waits if one that it depends on is left out or wasn't offered. There's no rule that only fixes the order.
- A cycle of dependencies fails the call, even among options that aren't required, since they would wait forever.
- An exclusion works both ways. One that names the option itself, or an id that wasn't offered, is ignored.
- An option's minimum of entries is 1 unless it's given, and is all that a required option has to carry. One that's offered with fewer waits, or fails the call if it's required.
- A header is padded to a whole word before its length is compared, even if it has no options, and the call fails if there's no room for that. `max_option_size` doesn't limit filler.
- An option with no value, such as a repeat, is sent only if it takes the place of filler, or if another option needs it.
- Which of two headers is chosen when they tie on value, length and filler isn't specified, but the same request always gives the same one. The order of the request's list isn't kept in the header.
- A call that could fail or be refused for several reasons gives any one of them.
- A plan lists what waits in the request's order, and then the outbox's options in the order in which they were put in, as `waiting()` and `blocked` do. One that has sent entries or been given more keeps its place, and one that has sent some is never listed as waiting whole.

## Other rules of an outbox
- A packet's own options never enter the outbox.
- A field carries at least one entry if its option has any left. The option's own value counts in each such packet, and its minimum applies to each. So it's blocked once fewer than its minimum are left.
- An option whose list of entries is empty counts as having no entries, until it's given some. If it's sent before that, it's no longer waiting and can't be given any.
- `put_entries` doesn't start an option's patience again, and is refused for a repeat, or for an option that was put in with no `entries`. With no values it's refused in the same cases, and otherwise changes nothing and returns the number that would be next. An option that's put in anew numbers its entries from 0.
- A due option only loses its turn to a later one that's due, and was first left out while due before the option's first unsent entry was put in. That counts even if the later one was blocked. It stays due, and is tried just after the last such option, so also after any between them. One that has sent nothing yet never loses its turn.
- A repeat is kept while a waiting option depends on it, directly or through others in the outbox, but not through a packet's own option or one that has sent its last entry. An option that's put in after it's dropped doesn't bring it back.
- A repeat keeps its dependencies and exclusions, and a cycle through it is refused like any other. It isn't waiting, so it can't be withdrawn.
- An option that replaces a repeat is a new one, and goes last in the order. A full outbox accepts it, since it then holds no more than before.
- A short list takes the due options in their turns, and then the others as they were put in. The due ones keep the turns that they have in the whole outbox, including any that are on it only because something depends on them.
- `blocked` fails if no header is legal, or for a shared id or a cycle. It needn't find the best header, and the request's options and the outbox's together may be more than 64.
- An outbox's `too_many_options` counts the options that were too many: the packet's own, or those that one option needs, or the short list with the packet's own.

## Other rules of remembering
- A planner or an outbox forgets what was used longest ago.
- Two requests are the same only if all their fields are equal, including the order of the options. For a packet, what the outbox offered and which options were due in what order count too, but entries after the first that couldn't fit don't.
- Asking what's blocked always searches, and isn't remembered.
