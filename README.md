# headerfit
Chooses and orders the optional fields of a small packet header, such as TCP's or IPv6's. You say how large each option is, where it may start and what it's worth. It finds the most valuable header that fits, writes it, and tells you what has to wait for another packet. Of headers that tie, it picks the shortest, and then the one with the least filler.

Add it to a Stet program with `stet add PATH_TO_THIS_FOLDER net/headerfit`.

```stet
import codec
import net/headerfit { Alignment, Entries, Option, Planner, Request, tcp }

fn main() {
  at_4n_plus_2 = Alignment { multiple: 4, remainder: 2 }
  sack_blocks = Entries { size: 8, values: [40, 20, 10, 5] }
  options: List<Option> = [
    Option { id: 8, size: 10, alignment: at_4n_plus_2, is_required: true },  // timestamps
    Option { id: 5, size: 2, alignment: at_4n_plus_2, entries: sack_blocks },
    Option { id: 28, size: 4, value: 15 },  // user timeout
  ]

  var planner = Planner.new()  // Keep this from one packet to the next.
  plan = planner.fit(Request { format: tcp, options })

  var header = [u8(0); 40]
  plan.write(edit header, (field, edit bytes) => {
    bytes[0] = u8(field.id)
    bytes[1] = u8(field.size)  // Your data goes after these, with field.entry_count entries.
  })

  Console.print(codec.hex(header[..plan.size]))
  for waiting in plan.waiting { Console.print("option {waiting.id} waits: {waiting.part}") }
}
```

The user timeout is worth more than a third SACK block, so this prints:

```text
1c0400000101080a00000000000000000101051200000000000000000000000000000000
option 5 waits: entries_from(2)
```

An [outbox](#an-outbox) carries what waits into later packets for you. demo/main.stet uses one, and writes real TCP options. Build it with `stet build demo/main.stet -o tmp/demo`.

## Requests
A `Request` has a `format` and a list of `options`. Use the format `tcp` (IPv4's is the same) or `ipv6`, or write your own `Format`, with its room, its word size and its filler. For less room, write `Format { ..tcp, room: 24 }`.

A format's `max_option_size` limits the size of one option, entries included, and further entries wait. It's 257 bytes in `ipv6`, and other formats have no limit unless you give one. An option that's over it even with its fewest entries is treated like one that's larger than the room. Filler isn't limited.

| An option's field | What it says |
|-|-|
| `id` | Your own number for it, which has to be unique in the request. |
| `size`, `value` | Its bytes and its worth, apart from any entries. |
| `alignment` | It starts at `multiple` × n + `remainder`, counted from the start of the whole header. |
| `is_required` | The call fails if it can't be sent. |
| `depends_on` | These options have to be in the same header, before it. |
| `excludes` | These options can't be in the same header. |
| `entries` | Repeated parts, each with a value. The last ones may be left out, down to a `minimum`. |

| Call | What it does |
|-|-|
| `fit(request)` | Returns the best `Plan`, with its `fields`, `size`, `total_value` and `waiting`. Otherwise it fails with a `Problem`, which src/problem.stet lists. |
| `planner.fit(request)` | Does the same, but remembers the answers to its last 64 different requests, or as many as you give `Planner.new`. |
| `plan.write(edit out, fill)` | Writes the filler, and gives `fill` each option's own bytes, zeroed. It panics if `out` is shorter than `plan.size`. |

An option that can never be sent, such as one that's larger than the room, waits every time. So if you send packets until nothing waits, stop when one takes nothing from your queue. With an outbox, stop when all that waits is blocked.

## An outbox
Keep an `Outbox` from one packet to the next, and put in the options that needn't go in any one packet. Each has a *patience*, which is how many packets may leave it out before it's *due*.

```stet
import net/headerfit { Entries, Option, Outbox, Request, tcp }

fn main() {
  var outbox = Outbox.new()
  blocks = Entries { size: 8, values: [70, 60, 50, 40, 30, 20, 10] }
  outbox.put(Option { id: 5, size: 4, entries: blocks }, patience: 9)
  outbox.put(Option { id: 28, size: 4, value: 5 }, patience: 1)

  request = Request { format: tcp, options: [Option { id: 8, size: 12, is_required: true }] }
  for packet in 1..=3 {
    plan = outbox.next_packet(request)  // Write it with plan.write, as above.
    for field in plan.fields.filter(field => field.id != 8).sorted_by(field => field.id) {
      entries = "{field.entry_count} entries from {field.first_entry}"
      Console.print("packet {packet} has option {field.id}, with {entries}")
    }
  }
}
```

Option 28 is worth less than any block, but it's due in the second packet:

```text
packet 1 has option 5, with 3 entries from 0
packet 2 has option 5, with 2 entries from 3
packet 2 has option 28, with 0 entries from 0
packet 3 has option 5, with 2 entries from 5
```

| Call | What it does |
|-|-|
| `outbox.put(option, patience)` | Adds an option. It fails with a `Refusal` if the option is required, its id is still waiting, it makes a cycle, or the outbox would hold more than 64, waiting options and repeats together. |
| `outbox.put_entries(id, values)` | Gives a waiting option [more entries](#more-entries), and returns the number of the first. It fails with a `Refusal` if the id isn't waiting (a repeat isn't), or the option was put in with no `entries`, and so has no entry size. |
| `outbox.next_packet(request)` | Returns the best `Plan` for the request's options and the outbox's together, or one from a [short list](#short-lists) if those are too many or too hard. For any other problem it fails as `fit` does, and changes nothing. What's in the plan counts as sent. The request's own options never enter the outbox. It remembers its last 64 different packets, or as many as you give `Outbox.new`. |
| `outbox.waiting()` | Lists what's unsent, in the order in which it was put in. Each has an `id`, and `first_entry()` is its first unsent entry. |
| `outbox.withdraw(id)` | Takes an option out and tells the same of it, or returns none if it isn't waiting. |
| `outbox.blocked(request)` | Lists the waiting options that no legal header has beside the request's required ones, each with its `problem`. They stay in the outbox. It fails if no header is legal, for a repeated id or a cycle, or at the [limits](#short-lists) below. It needn't find the best header, and the two sets together may be more than 64. |
| `outbox.repeats()` | Lists the ids of the options that were sent and may go again. Keep their data. |

- **Entries** keep the numbers that they were put in with. A field carries `entry_count` of them from `first_entry` on, and always at least one if any are left. Sending some starts the option's patience again.
- **Due options** are taken in the order in which they were put in, with [one exception](#more-entries). Each counts as required if it can go with the required options and those already taken, and otherwise stays due.
- **Repeats.** A sent option that has no entries is kept while a waiting one depends on it, directly or through others in the outbox. It's offered again with no value, and its field has `is_repeat`. Putting in its id replaces it.
- **Ids are shared.** A packet fails if one of its own options has the id of a waiting option or a repeat.

**Warning: an option that depends on one with entries can be stranded, even while it's due.** An option with entries isn't kept as a repeat. So if its last entry goes in a packet that leaves out an option that depends on it, that one is blocked from then on, with `missing_dependency`.
- To recover, put the dependency in again with new entries, or offer it as a packet's own option, or withdraw the stranded one.
- To avoid it, have the option depend on one with no entries, which is kept. Or put it in before its dependency, with a patience of 0, so that its turn comes first and it takes the dependency along. It can still be stranded then, if it can't go beside the required options and earlier due ones.

### Short lists
If a packet's search gives up, or its own options and the outbox's together are more than 64, it's planned from a *short list*:
1. Go through the waiting options that aren't blocked: the due ones in their turns, and then the others as they were put in. Take the first eight.
2. Add everything in the outbox that those, or the packet's own options, depend on.

The packet keeps the usual rules, as if the outbox offered only those. The others count as left out, and are listed as waiting. The plan has `is_from_short_list`, since a better header may exist. Each packet tries all the options first, and giving up can take seconds, so lower `max_states` to get to the short list sooner.

These limits remain. A failed packet changes nothing, so it fails again until you change the request or what's waiting.
- A packet fails with `too_many_options` if the short list and its own options are more than 64.
- It fails with `too_many_states` if a search gives up in making or using the short list. With the default `max_states`, that takes more than 16 options in TCP's format or 10 in IPv6's, counting the packet's own, the eight, and all in the outbox that something depends on.
- `blocked` fails if the request's own options are more than 64, or its required ones are with all that they depend on. It also fails if a search gives up on just those and one waiting option, with all that it depends on.
- A waiting option that needs more than 64 options in its header can't be searched for. It's blocked if those have a conflict, a missing dependency or too few entries, or if one is over the size limit or their bytes are more than the room. Otherwise it counts as not blocked, and packets fail once it's among the eight. Withdraw it.

### More entries
While an option waits, you can give it more entries as often as you like. They go after its last one, and take the next numbers.

```stet
import net/headerfit { Entries, Option, Outbox, Request, tcp }

fn main() {
  var outbox = Outbox.new()
  blocks = Entries { size: 8, values: [70, 60, 50, 40] }
  outbox.put(Option { id: 5, size: 4, entries: blocks }, patience: 9)

  request = Request { format: tcp, options: [Option { id: 8, size: 12, is_required: true }] }
  _ = outbox.next_packet(request)  // This takes entries 0 to 2.

  first = outbox.put_entries(5, [30, 20, 10])
  Console.print("the new blocks start at entry {first}")

  for field in outbox.next_packet(request).fields.filter(field => field.id == 5) {
    Console.print("the next packet has {field.entry_count} entries from {field.first_entry}")
  }
}
```

```text
the new blocks start at entry 4
the next packet has 3 entries from 3
```

- The option is listed where it was, and its patience doesn't start again. With no values, the call changes nothing and returns the number that would be next.
- An option leaves the outbox with its last entry. If the call then fails with `not_waiting`, `put` the option in again, and its numbers start from 0.
- **New entries can't starve other options.** Say that a packet leaves out a due option, and you then give entries to an earlier one. When the earlier one has sent all its older entries, it's tried after the one that was left out, though it's still due. New entries can still go sooner, in a packet with older ones, or if their option has sent nothing yet.

## Speed and limits
These are for a 40-byte header, on one core of an AMD EPYC. bench/main.stet measures them.

| Request | Time |
|-|-|
| 5 or 6 TCP options, remembered, and writing the header | 0.1 µs |
| The same, searched for | 0.7 to 2 µs |
| 8, 16 or 64 random options (median) | 16 µs, 85 µs, 1.3 ms |
| 8, 12 or 16 options that were made to be hard | 0.5 ms, 11 ms, 130 ms |

An outbox's packet takes one such search, and a smaller one for each due option, unless it's remembered. A short list adds a smaller search for each option that it goes through, and then the same searches for that list. A packet copies and remembers each option, but only its entries up to the first that couldn't fit, so a long backlog costs it nothing on average: 300,000 entries drain through 100,000 TCP packets in 0.2 s or less. Putting in entries copies only the new ones, on average. Asking what's blocked takes a smaller search for the request, and one for each waiting option. A planner compares and remembers a whole request, so keep a long backlog in an outbox.

A request can have 64 options, and 65,535 bytes of room. At worst, the search's work doubles with each option, so it fails when it reaches the request's `max_states`, and never settles for a worse header. The default is enough for any 16 options in 60 bytes. The requests that reached it took up to 160 MB.

`max_states` limits memory, and isn't a limit on time. The work for each partial header grows with the room, so a few options in a large room can take far longer, and never reach it. These were measured on a machine about half as fast as the one above.

| Room | Request | Time |
|-|-|-|
| 60 bytes | 18 options with 60 entries each | 3 s |
| 2,046, with no limit on one option | 10 or 12 options with 1,000 entries each | 7 s, 48 s |
| 65,535 | 20 options with no entries, and multiples of 16,384 | 6 s |
| 65,535 | 6 options with 10,000 entries each | 5 minutes |

If requests come from outside, limiting their entries isn't enough. Keep the room to a few dozen bytes and lower `max_states`, or limit the time itself with `tasks.isolated(limits: tasks.Limits { cpu: :total(100ms) }, () => fit(request))`, which fails with a `tasks.StopReport`.

## What's proved, and what's tested
These are proved for every request, of calls that return. The proofs are of the search itself, and nothing checks its answer as it runs. The main claims are on `fit` in headerfit.stet and `write` in src/plan.stet, and src/rules.stet defines a legal header and a better one.
- **The header is legal.** It fits in the room, ends on a word boundary, has every required option and has none twice. Each option is within the format's `max_option_size`, starts where its alignment allows, overlaps no other, follows those that it depends on, and is with none that it excludes. It carries at least its minimum of entries, and no more than were offered.
- **It's the best.** No legal header is worth more, or is worth as much and shorter, or ties on both with less filler. That includes headers with more filler than they need. `total_value` is what its options and entries are worth.
- **Nothing is lost or sent twice.** An option or an entry is listed as waiting just if it isn't in the header, and is listed once. The list keeps the request's order.
- **A call only fails for a true reason.** `no_room` means that no header is legal. A request is always refused if it has too many options, a repeated id, a cycle, or a needed option that can't be sent, and the failure names one such problem that it has.
- **It doesn't give up early.** It only fails with `too_many_states` if `max_states` is under 2^n × (room + 1 + n), for n options. So with the default, it never does for 16 TCP options or 10 of IPv6's. With more it may, and some requests of 22 options do.
- **It keeps to `max_states`.** The search makes a few passes. Each ends with at most `max_states` + room + 1 partial headers, even if it gives up, and makes space for at most `max_states` links between them.
- **A planner** gives the same plan or failure as a fresh search.
- **`write`** hands each field over to be filled once, in order, with that many zeros, and what's left there ends up at the field's offset. Every other byte of the header is the format's filler, which for IPv6 means whole Pad1 and PadN options. Nothing past the header changes. That's proved for the `fill` functions in bench/ and demo/, and any other is given only its own bytes too.

These are proved of an outbox, in src/outbox.stet and src/offer.stet. A packet is offered its own options, what's left of the waiting ones, and the repeats, which have no value and no entries. They hold for a remembered packet too, and for one from a short list unless they say otherwise.
- **Its header is legal.** Unless it's from a short list, it has the due options that can go, taken in turn, and no legal header that has those is better.
- **A short list is the one described above,** and the header has the due options on it that can go, and is the best such header from it. It's never used if the search of all the options succeeds.
- **Being due never causes a lack of room or a conflict.** A packet fails only for a problem that it has with nothing due, or at a limit.
- **How many options wait can't jam it.** Count the packet's own options, eight more, and all in the outbox that something depends on. It only fails with `too_many_options` if those are more than 64, and with `too_many_states` if `fit`'s bound above isn't met for that many. The same holds for `blocked`, with one in place of eight.
- **A packet is offered, and remembers, at most one entry of each option that couldn't fit** in the room and the size limit. Leaving out the rest doesn't change which headers are legal, what they're worth, or what problems the request has.
- **A call that fails or is refused** leaves the waiting options, their patience and the repeats as they were.
- **Nothing that's put in is lost or sent twice.** A new option goes last in the order, and withdrawing removes just the one that's named. When a packet has an option with entries, it carries at least one, starting at the first that's unsent. The rest still wait, in the same order and with the same numbers.
- **Only an option that has been sent is kept as a repeat,** and its field is always marked as one. No other field is.
- **`put_entries`** puts the values after the option's last entry, and returns the number of the first new one. It changes no other option, and nobody's patience or place in the list. It's refused just if the id isn't waiting or has no entry size, and says which.
- **It never holds more than 64 options,** with its repeats. `put` only says that it's full if it has 64, and the option replaces none of them.
- **Patience runs out.** Each packet that leaves an option out takes one from its patience, down to 0.
- **A due option only gives way to earlier ones.** Unless it's blocked, the packet has it or a waiting option that was put in before it. The exception is an option that has sent some entries, and has only those from `put_entries` left.
- **What comes later can't keep a due option out.** Say that a packet leaves it out while it's due. Until it goes, each packet that it isn't blocked for sends some option or entry that was already waiting then.
- **`blocked`** lists just the waiting options that no legal header has, in order. Each one's problem is `no_room`, or one that the request would have if it were required. That it misses none is only proved where the count above, or else all the options together, are at most 64.

The proofs stop here:
- That nothing starves isn't proved in full. It follows from the points on patience and due options, since only so many options and entries are waiting at any time, but that last step is argued by hand, and tested. It also needs packets to keep succeeding, and one that fails at a limit fails again until you change something.
- These parts of an outbox are only tested:
  - The lists that `plan.waiting`, `outbox.waiting()` and `outbox.repeats()` give. So it's only tested that you're told which of a packet's own options and entries were left out.
  - When `put` refuses for a reason other than being full.
  - How long a repeat is kept, and that it keeps its size and rules.
  - That a blocked option gets `no_room` only if it has no other problem.
  - That a packet fails for a cycle through its own options.
  - Which packets are remembered.
- The proofs don't show that a call returns. Checking a request is proved never to panic. After that, indexes and sums that aren't proved safe are checked at run time, and panic. That none does, and that the search ends, is only tested, with up to 64 options, 65,535 bytes and 70,000 entries. slow/huge_minimum.stet tries 2^31 entries, and needs 8 GiB.
- They say nothing of time, or of memory in bytes. That a long backlog doesn't slow a packet is only tested, with two million entries. That a planner remembers requests, and which it forgets, is only tested. That the default `max_states` is enough for 16 options in 60 bytes is more than the bound above gives. It's counted by hand in src/request.stet, and tested on one hard request.
- `write` hands a field to a one-line helper, and that the helper calls `fill` is only tested.
- The messages are only tested. So are the numbers in `tcp` and `ipv6`, with examples from RFC 7323 and RFC 8200.

In case a claim misreads the spec, tests also compare `fit` with three plain models that share no code with it or with the claims. They use up to 14 options in TCP's 40 bytes, 6 in IPv6's 2,046, and 5 in rooms of up to 65,535. One model tries every offset, and a failure has to name a problem that the request has. An outbox is compared with a model of its own, over random runs of 120 to 170 calls, some with short lists.
