# Reviews

## 2027-01-09, of eb6a316
**No bug was found.** Some gaps are listed below for the owner.

### What was tried
All of it went through a built caller, and was checked by a model written for this review. Neither is committed.
- 17,600 random runs of 150 calls on an outbox, with 590,000 packets. They had ties, the largest values, dependencies, exclusions, empty lists, minimums of 0 to 2, and memories of 1, 2 and 64 packets. Every header, written byte, refusal, entry number, repeat and waiting list was checked, and which options were blocked.
- 11,400 requests at the edges, through `fit` and a planner: rooms, starts, words and alignments up to 65,535, the least and greatest ids, and a minimum of 2^56.
- 1,500 runs that kept putting in options and entries, to starve another option. None starved.
- Outboxes of 10 to 64 options in TCP's and IPv6's formats, due and not, and backlogs of up to a million entries.
- The README's three examples and the demo print what they should, and its `tasks.isolated` limit stops a long search.

### For the owner to decide
README.md or NOTES.md allows each of these, but each could hurt a user. They're worst first. The format is TCP's, and T and *list option* are as in the ticket for `put_entries`.

1. **An outbox can jam at about 22 options, though it accepts 64.** Every packet then fails with `too_many_states`. A failed packet changes nothing, so it stays that way until the caller withdraws something or changes the request, and nothing says what to withdraw. Should a packet that gives up still send a legal header?
   - Put in option 1 (3 bytes, worth 5) and 22 options that depend on it (2 bytes, worth 5), all with patience 9. Every packet with no options of its own fails, and so does `blocked`. With 20 of them, the packet is 40 bytes and worth 95.
   - Being due can cause it. Put in option 1 (2 bytes) and 21 options that depend on it (1 byte, at 2n), all with no value and patience 1. The first packet succeeds, and every later one fails, while `blocked` lists nothing.
   - Ample room doesn't help. In IPv6's format, `fit` gives up on 22 options of 2 to 23 bytes, each at 4n+2 and worth 1, though all of them would fit in a sixth of the room.
2. **A blocked option can cost another its turn.** This belongs with the open question in NOTES.md. Put in list option 5 (six entries worth 9, patience 0), option 28 (24 bytes, worth 1, patience 2) and option 99 (32 bytes, patience 0), which never fits beside T. After the first packet, give 5 three more entries. The third packet then has 28 and not 5, though 5 is due, was put in first, and 28 was never left out while due. Without 99 it has 5, as the ticket's "nothing else about the option changes" suggests. Nothing would starve if 5 kept its turn here.
3. **A long backlog is slow to drain, and is held up to 64 times over.** Nothing limits how many entries wait. With T in each packet, one list option of 30,000 entries drained in 0.5 s, 100,000 in 7 s, and 300,000 in 71 s. With a million waiting, 100 packets took the program from 22 MB to 502 MB, and it didn't grow with `Outbox.new(1)`. README.md mentions the copying, but not the memory.
4. **A full outbox can't send beside a required option.** `put` accepts 64 options, and then every packet that has T fails with `too_many_options`, as does `blocked`. The ticket chose this limit. A caller has to keep count, and leave space for its packets' own options.

## 2027-01-09, of 04c544e
**No bug was found.** This second review looked where the first didn't, and adds four gaps for the owner.

### What was tried
A separate program added the package with `stet add`, and was built. Neither it nor the model is committed.
- 20,500 random runs of 200 calls, with 1.5 million packets. Each run changed the format, the packet's own options and `max_states` between packets, so a third of them failed, and went back to saved copies of the outbox. A model that used `fit` as its search checked what's only tested: `plan.waiting`, `waiting()`, `repeats()`, the reasons for being blocked, and which requests and packets are remembered.
- 26,000 requests of 17 to 64 options, built around a known best header, in 40 to 254 bytes. Each was asked three times, with its options shuffled, its ids and values scaled, and its start moved. All found that value, and none gave up.
- Ten million packets with entries put in before each, and three million requests through a planner. Neither grew slower or used more memory. Ten million calls of `put_entries` took 0.2 s.
- Capacities up to 2^56, a plan that its planner had forgotten, a `fill` that fails, and eight tasks that share an outbox.
- 8 to 64 options with entries in IPv6's format, with tied, falling and random values, timed both as required and as due.
- `stet release` passes.

### For the owner to decide
The tickets or the documents allow each of these, but each could hurt a user. They're worst first, and T and *list option* are as above.

1. **In IPv6's format, an option can outgrow its length byte.** An IPv6 option has at most 257 bytes, but only the room limits how many entries a field carries. Put in list option 5 with 20 entries worth 1, and then give it 20 more. A packet with no options of its own has one field of 322 bytes, which IPv6 can't encode, and all 40 entries count as sent. A caller of `fit` can offer fewer. With an outbox it has to shrink the whole room, or hold entries back in a queue of its own. README.md doesn't warn of this. Should `Entries` have a maximum, as it has a minimum?
2. **An option that depends on one with entries can be stranded, even while it's due.** In TCP's format, put in option 1 (12 bytes, worth 1), list option 5 (one entry worth 9) and option 6 (8 bytes, worth 50, depends on 5), all with patience 0. Nothing is blocked, and the first packet has T, 1 and 5. From then on 6 is blocked for its missing dependency, until the caller puts in another 5. Sending 5 and 6 first, and then 1, would have sent everything. This follows from the ticket's "an option with entries isn't kept".
3. **Being due can turn seconds into minutes, for the same header.** In IPv6's format, put in 64 options of 2 bytes, each with 250 one-byte entries worth 250 down to 1. With patience 9, a packet with no options of its own takes 3 s. With patience 0 it takes 4 minutes, and is worth the same 451,718. `fit` gives that very plan in 7 to 9 s if they're all required. With 32 options, the packet takes 22 s and `fit` 1 s. This isn't counted as a bug, since the owner settled that a call's time has no limit, and it's far from the spec's small set in a few dozen bytes.
4. **Putting in entries can jam an outbox, with fewer options than the first review's 22.** In IPv6's format, put in 16 list options, each with one entry worth 1. A packet with no options of its own would have them all, in 190 bytes. Give each 30 more entries worth 1 first, and every packet fails with `too_many_states` after about 3 s, as does `blocked`. With 15 options the packet succeeds. No call takes entries back, short of withdrawing their option. This belongs with the first review's first question.
