# Reviews

## 2027-01-09, of eb6a316
**No bug was found.** Some gaps are listed below for the owner.

### What was tried
All of it went through a built caller, and was checked by a model written for this review. Neither is committed.
- 17,600 random runs of 150 calls on an outbox, with 590,000 packets. They had ties, the largest values, dependencies, exclusions, empty lists, minimums of 0 to 2, and memories of 1, 2 and 64 packets. Every header, written byte, refusal, entry number, repeat and waiting list was checked, and which options were blocked.
- 11,400 requests at the edges, through `fit` and a planner: rooms, starts, words and alignments up to 65,535, the least and greatest ids, and a minimum of 2^56.
- 1,500 runs that kept putting in options and entries, to starve another option. None starved.
- Outboxes of 10 to 64 options in TCP's and IPv6's formats, due and not, and backlogs of up to a million entries.
- The README's three examples and the demo print what they should, and its `tasks.isolated` limit stops a long search.

### For the owner to decide
README.md or NOTES.md allows each of these, but each could hurt a user. They're worst first. The format is TCP's, and T and *list option* are as in the ticket for `put_entries`.

1. **An outbox can jam at about 22 options, though it accepts 64.** Every packet then fails with `too_many_states`. A failed packet changes nothing, so it stays that way until the caller withdraws something or changes the request, and nothing says what to withdraw. Should a packet that gives up still send a legal header?
   - Put in option 1 (3 bytes, worth 5) and 22 options that depend on it (2 bytes, worth 5), all with patience 9. Every packet with no options of its own fails, and so does `blocked`. With 20 of them, the packet is 40 bytes and worth 95.
   - Being due can cause it. Put in option 1 (2 bytes) and 21 options that depend on it (1 byte, at 2n), all with no value and patience 1. The first packet succeeds, and every later one fails, while `blocked` lists nothing.
   - Ample room doesn't help. In IPv6's format, `fit` gives up on 22 options of 2 to 23 bytes, each at 4n+2 and worth 1, though all of them would fit in a sixth of the room.
2. **A blocked option can cost another its turn.** This belongs with the open question in NOTES.md. Put in list option 5 (six entries worth 9, patience 0), option 28 (24 bytes, worth 1, patience 2) and option 99 (32 bytes, patience 0), which never fits beside T. After the first packet, give 5 three more entries. The third packet then has 28 and not 5, though 5 is due, was put in first, and 28 was never left out while due. Without 99 it has 5, as the ticket's "nothing else about the option changes" suggests. Nothing would starve if 5 kept its turn here.
3. **A long backlog is slow to drain, and is held up to 64 times over.** Nothing limits how many entries wait. With T in each packet, one list option of 30,000 entries drained in 0.5 s, 100,000 in 7 s, and 300,000 in 71 s. With a million waiting, 100 packets took the program from 22 MB to 502 MB, and it didn't grow with `Outbox.new(1)`. README.md mentions the copying, but not the memory.
4. **A full outbox can't send beside a required option.** `put` accepts 64 options, and then every packet that has T fails with `too_many_options`, as does `blocked`. The ticket chose this limit. A caller has to keep count, and leave space for its packets' own options.
