# headerfit
This package chooses and orders the optional fields of a small packet header, such as TCP's or IPv6's. You say how large each option is, where it may start and what it's worth. It finds the most valuable header that fits, writes it, and tells you what has to wait for another packet. Of headers that tie, it picks the shortest, and then the one with the least filler.

## Fit a header
In a Stet project, run `stet add PATH_TO_THIS_FOLDER net/headerfit`. Then save this as src/main.stet, and run `stet run src/main.stet`.

```stet
import codec
import net/headerfit { Alignment, Entries, Option, Planner, Request, tcp }

fn main() {
  at_4n_plus_2 = Alignment { multiple: 4, remainder: 2 }
  sack_blocks = Entries { size: 8, values: [40, 20, 10, 5] }
  options: List<Option> = [
    Option { id: 8, size: 10, alignment: at_4n_plus_2, is_required: true },  // timestamps
    Option { id: 5, size: 2, alignment: at_4n_plus_2, entries: sack_blocks },
    Option { id: 28, size: 4, value: 15 },  // user timeout
  ]

  var planner = Planner.new()  // Keep this from one packet to the next.
  plan = planner.fit(Request { format: tcp, options })

  var header = [u8(0); 40]
  plan.write(edit header, (field, edit bytes) => {
    bytes[0] = u8(field.id)
    bytes[1] = u8(field.size)  // Your data goes after these, with field.entry_count entries.
  })

  Console.print(codec.hex(header[..plan.size]))
  for waiting in plan.waiting { Console.print("option {waiting.id} waits: {waiting.part}") }
}
```

The user timeout is worth more than a third SACK block, so this prints:

```text
1c0400000101080a00000000000000000101051200000000000000000000000000000000
option 5 waits: entries_from(2)
```

`fit(request)` returns a `Plan`, with its `fields`, `size`, `total_value` and `waiting`, or fails with a `Problem`, which src/problem.stet lists. A `Planner` does the same, and remembers the answers to its last 64 different requests, or as many as you give `Planner.new`. `plan.write` writes the filler, and gives your function each option's own bytes, zeroed. It panics if the buffer is shorter than `plan.size`.

A `Request` has three fields:
- `format` describes the header. Use `tcp` (IPv4's is the same) or `ipv6`, or write your own `Format`, with its room, word size and filler. For less room, write `Format { ..tcp, room: 24 }`.
- `options` lists what could go in it, as in the table below.
- `max_states` is how many partial headers the search may keep. If it needs more, it gives up with `too_many_states`, and never settles for a worse header. The default suits small requests.

| An option's field | What it says |
|-|-|
| `id` | This is your own number for it, which has to be unique in the request. |
| `size`, `value` | These are its bytes and its worth, apart from any entries. |
| `alignment` | It starts at `multiple` × n + `remainder`, counted from the start of the whole header. |
| `is_required` | The call fails if it can't be sent. |
| `depends_on` | These options have to be in the same header, before it. |
| `excludes` | These options can't be in the same header. |
| `entries` | These are parts of one size, such as SACK blocks, each with a value. The last ones may be left out, down to a `minimum`. |

## Carry what waits into later packets
Keep an `Outbox` from one packet to the next, and put in the options that needn't go in any one packet. Four words describe what's in it:
- An option's *patience* is how many packets may leave it out. It starts again when the option sends some of its entries.
- An option is *due* once its patience has run out. Due options take turns, normally in the order in which they were put in. Each counts as required if it can go with the required options and the due ones already taken, and otherwise stays due.
- A waiting option is *blocked* if no legal header has it beside the packet's required options. It stays in the outbox.
- A *repeat* is an option with no entries that has been sent, but is kept because a waiting option depends on it. It may go again with no value, in a field that has `is_repeat`, so keep its data.

```stet
import net/headerfit { Entries, Option, Outbox, Request, tcp }

fn main() {
  var outbox = Outbox.new()
  blocks = Entries { size: 8, values: [70, 60, 50, 40, 30, 20, 10] }
  outbox.put(Option { id: 5, size: 4, entries: blocks }, patience: 9)
  outbox.put(Option { id: 28, size: 4, value: 5 }, patience: 1)

  request = Request { format: tcp, options: [Option { id: 8, size: 12, is_required: true }] }
  for packet in 1..=3 {
    plan = outbox.next_packet(request)  // Write it with plan.write, as above.
    for field in plan.fields.filter(field => field.id != 8).sorted_by(field => field.id) {
      entries = "{field.entry_count} entries from {field.first_entry}"
      Console.print("packet {packet} has option {field.id}, with {entries}")
    }
  }
}
```

Option 28 is worth less than any block, but it's due in the second packet:

```text
packet 1 has option 5, with 3 entries from 0
packet 2 has option 5, with 2 entries from 3
packet 2 has option 28, with 0 entries from 0
packet 3 has option 5, with 2 entries from 5
```

Entries keep their numbers from packet to packet, and a field carries `entry_count` of them from `first_entry` on. demo/main.stet uses an outbox to write real TCP options. Run it from this folder with `stet run demo/main.stet`.

| Call | What it does |
|-|-|
| `put(option, patience)` | It adds an option, or replaces the repeat with that id. It fails with a `Refusal` if the option is required, its id is still waiting, it makes a cycle, or the outbox is full. |
| `put_entries(id, values)` | It adds entries after a waiting option's last one, and returns the number of the first. An option leaves with its last entry, so if this fails with `not_waiting`, `put` it in again. |
| `next_packet(request)` | It plans the request's own options and the outbox's together, so their ids have to differ. What's in the plan counts as sent. It fails as `fit` does, apart from the [limits](#limits), and then changes nothing. It remembers its last 64 different packets, or as many as you give `Outbox.new`. |
| `waiting()`, `repeats()` | These list what's unsent, and the repeats' ids. A waiting option has an `id`, and `first_entry()` is its first unsent entry. |
| `withdraw(id)` | It takes an option out and returns what was unsent, or none if it isn't waiting. |
| `blocked(request)` | It lists the blocked options, each with its `problem`. If you send packets until nothing waits, stop when all that waits is blocked. |

If a packet's options are too many or too hard to search, it's planned from a *short list*. That has the first eight waiting options that aren't blocked, with the due ones first, and all in the outbox that those or the packet's own options depend on. The others count as left out. The plan has `is_from_short_list`, since a better header may exist.

**Warning: an option that depends on one with entries can be stranded, even while it's due.** An option with entries isn't kept as a repeat. So if its last entry goes in a packet that leaves out an option that depends on it, that one is blocked from then on, with `missing_dependency`.
- To recover, put the dependency in again with new entries, or offer it as a packet's own option, or withdraw the stranded one.
- To avoid it, have the option depend on one with no entries, which is kept. Or put it in before its dependency, with a patience of 0, so that its turn comes first and it takes the dependency along. It can still be stranded then, if it can't go beside the required options and earlier due ones.

## Limits
**Size.** A request can have 64 options and 65,535 bytes of room. An outbox holds 64 options, counting its repeats. A format's `max_option_size` limits one option with its entries, and is 257 bytes in `ipv6` and otherwise unlimited unless you give it. Further entries wait. An option that can never fit the room or that limit waits every time, or fails the call if it's required.

**States.** At worst, the search's work doubles with each option. The default `max_states` is enough for any 16 options in 60 bytes, or 10 in IPv6's format, but some requests of 22 options reach it. Those that reached it took up to 160 MB.

**An outbox can still fail at a limit,** and then fails again until you change the request or what's waiting.
- A packet fails with `too_many_options` if the short list and its own options are more than 64.
- It fails with `too_many_states` if a search gives up in making or using the short list. By default, that takes more than 16 options in TCP's format or 10 in IPv6's, counting the packet's own, the eight, and all in the outbox that something depends on.
- `blocked` fails if the request's own options are more than 64, or its required ones are with all that they depend on. It also fails if a search gives up on just those and one waiting option, with all that it depends on.
- A waiting option that needs more than 64 options in its header can't be searched for. It's blocked if those have a conflict, a missing dependency or too few entries, or if one is over the size limit or their bytes are more than the room. Otherwise it counts as not blocked, and packets fail once it's among the eight. Withdraw it.

**Time.** `max_states` limits memory, and nothing limits time. The work for each partial header grows with the room, so a few options in a large room can take minutes. These times are from one core of an AMD EPYC, and the last four are from a machine about half as fast. bench/main.stet measures most of them.

| Request | Room | Time |
|-|-|-|
| 5 or 6 TCP options, remembered and written | 40 | 0.1 µs |
| The same, searched for | 40 | 0.7 to 2 µs |
| 8, 16 or 64 random options (median) | 40 | 16 µs, 85 µs, 1.3 ms |
| 8, 12 or 16 options that were made to be hard | 40 | 0.5 ms, 11 ms, 130 ms |
| 18 options with 60 entries each | 60 | 3 s |
| 10 or 12 options with 1,000 entries each | 2,046 | 7 s, 48 s |
| 20 options with no entries, at multiples of 16,384 | 65,535 | 6 s |
| 6 options with 10,000 entries each | 65,535 | 5 minutes |

If requests come from outside, limiting their entries isn't enough. Keep the room to a few dozen bytes and lower `max_states`, or limit the time itself with `tasks.isolated(limits: tasks.Limits { cpu: :total(100ms) }, () => fit(request))`, which fails with a `tasks.StopReport`.

An outbox's packet takes one such search, and a smaller one for each due option, unless it's remembered. Giving up can take seconds, so lower `max_states` to get to the short list sooner. Keep a long backlog of entries in an outbox, where it doesn't slow a packet, since a planner compares and remembers a whole request.

## What's proved, and what's only tested
The compiler proves these for every request, of calls that return. The claims are on `fit`, `Plan.write` and the outbox's methods, and src/rules.stet defines their terms.
- **The header is legal.** It fits, has every required option, and keeps every rule on size, alignment, entries, dependencies and exclusions.
- **It's the best.** No legal header is worth more, or as much and shorter, or ties on both with less filler. A planner gives the same answer as `fit`.
- **Nothing is lost or sent twice.** `fit` lists an option or an entry as waiting just if it isn't in the header.
- **`fit` only fails for a true reason.** It always refuses a request that has a problem, such as a cycle, and `no_room` means that no header is legal.
- **It doesn't give up early.** For n options, it only does if `max_states` is under 2^n × (room + 1 + n). It never keeps more partial headers than `max_states` + room + 1.
- **`write`** puts each option at its offset, fills the rest of the header with the format's filler, and changes nothing past it. That's proved for the functions that bench/ and demo/ give it, and any other also gets only its own bytes.

These are proved of an outbox:
- **Its header is legal,** has the due options that can go, and is the best that does. If it's from a short list, that holds of the options on the list, which is never used if the search of all the options succeeds.
- **Nothing that's put in is lost or sent twice.** Entries go in order and keep their numbers, a repeat is always marked, and a call that fails leaves what's waiting as it was. It never holds more than 64 options.
- **Later options can't keep a due one out.** Each packet that leaves an option out takes one from its patience. Once it has been left out while due, each packet that it isn't blocked for sends something that was already waiting then.
- **Neither being due nor a crowd can jam it.** A packet only fails for a problem that it has with nothing due, or if its own options, eight more and all that something depends on could reach a limit.
- **`blocked` lists only blocked options.** It lists them all if the request's own options, one more and all that something depends on are at most 64.

These are only tested:
- Calls end, and don't panic. The tests go up to 64 options, 65,535 bytes and two million entries, and slow/huge_minimum.stet tries 2^31 entries.
- Nothing starves while packets keep succeeding. That follows from the proof on due options, but the last step is argued by hand.
- An outbox gives the right lists in `plan.waiting`, `waiting()` and `repeats()`, and keeps each repeat as it was, for as long as it should.
- `put` refuses the right options, a packet fails for a cycle through its own options, and a blocked option gets `no_room` only if it has no other problem.
- The right requests are remembered, a long backlog doesn't slow a packet, and the default `max_states` is enough for 16 options in 60 bytes.
- `write`'s one-line helper calls your function, and the messages and the numbers in `tcp` and `ipv6` are right.

In case a claim misreads the spec, tests also compare `fit` and an outbox with plain models that share no code with them or with the claims. To check it all, run `stet prove` and `stet test`.
