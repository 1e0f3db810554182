# headerfit
Chooses and orders the optional fields of a small packet header, such as TCP's or IPv6's. You say how large each option is, where it may start and what it's worth. It finds the most valuable header that fits, writes it, and tells you what has to wait for another packet. Of headers that tie, it picks the shortest, and then the one with the least filler.

Add it to a Stet program with `stet add PATH_TO_THIS_FOLDER net/headerfit`.

```stet
import codec
import net/headerfit { Alignment, Entries, Option, Planner, Request, tcp }

fn main() {
  at_4n_plus_2 = Alignment { multiple: 4, remainder: 2 }
  sack_blocks = Entries { size: 8, values: [40, 20, 10, 5] }
  options: List<Option> = [
    Option { id: 8, size: 10, alignment: at_4n_plus_2, is_required: true },  // timestamps
    Option { id: 5, size: 2, alignment: at_4n_plus_2, entries: sack_blocks },
    Option { id: 28, size: 4, value: 15 },  // user timeout
  ]

  var planner = Planner.new()  // Keep this from one packet to the next.
  plan = planner.fit(Request { format: tcp, options })

  var header = [u8(0); 40]
  plan.write(edit header, (field, edit bytes) => {
    bytes[0] = u8(field.id)
    bytes[1] = u8(field.size)  // Your data goes after these, with field.entry_count entries.
  })

  Console.print(codec.hex(header[..plan.size]))
  for waiting in plan.waiting { Console.print("option {waiting.id} waits: {waiting.part}") }
}
```

The user timeout is worth more than a third SACK block, so this prints:

```text
1c0400000101080a00000000000000000101051200000000000000000000000000000000
option 5 waits: entries_from(2)
```

demo/main.stet goes further, and carries what waits into the next packet. Build it with `stet build demo/main.stet -o tmp/demo`.

## Requests
A `Request` has a `format` and a list of `options`. Use the format `tcp` (IPv4's is the same) or `ipv6`, or write your own `Format`, with its room, its word size and its filler. For less room, write `Format { ..tcp, room: 24 }`.

| An option's field | What it says |
|-|-|
| `id` | Your own number for it, which has to be unique in the request. |
| `size`, `value` | Its bytes and its worth, apart from any entries. |
| `alignment` | It starts at `multiple` × n + `remainder`, counted from the start of the whole header. |
| `is_required` | The call fails if it can't be sent. |
| `depends_on` | These options have to be in the same header, before it. |
| `excludes` | These options can't be in the same header. |
| `entries` | Repeated parts, each with a value. The last ones may be left out, down to a `minimum`. |

| Call | What it does |
|-|-|
| `fit(request)` | Returns the best `Plan`, with its `fields`, `size`, `total_value` and `waiting`. Otherwise it fails with a `Problem`, which src/problem.stet lists. |
| `planner.fit(request)` | Does the same, but remembers the answers to its last 64 different requests, or as many as you give `Planner.new`. |
| `plan.write(edit out, fill)` | Writes the filler, and gives `fill` each option's own bytes, zeroed. It panics if `out` is shorter than `plan.size`. |

An option that can never be sent, such as one that's larger than the room, waits every time. So if you send packets until nothing waits, stop when one takes nothing from your queue.

## Speed and limits
These are for a 40-byte header, on one core of an AMD EPYC. bench/main.stet measures them.

| Request | Time |
|-|-|
| 5 or 6 TCP options, remembered, and writing the header | 0.1 µs |
| The same, searched for | 0.7 to 2 µs |
| 8, 16 or 64 random options (median) | 16 µs, 85 µs, 1.3 ms |
| 8, 12 or 16 options that were made to be hard | 0.5 ms, 11 ms, 130 ms |

A request can have 64 options, and 65,535 bytes of room. At worst, the search's work doubles with each option, so it fails when it reaches the request's `max_states`, and never settles for a worse header. The default is enough for any 16 options in 60 bytes. The hard requests that reached it took half a second and 110 MB.

`max_states` limits memory, and isn't a limit on time. Each partial header that it counts is tried with every count of an option's entries that fits, so long lists of entries in a large room are slow. Two options with 30,000 one-byte entries each, in 45,000 bytes, take a second or two, and come nowhere near it. If requests come from outside, limit their room or their entries too.

## What's proved, and what's tested
These are proved, for calls that return:
- Each option in a plan starts where its alignment allows, and has the size that its entries give it. None overlap, and the header ends on a word boundary.
- Nothing is lost. An option or an entry that isn't in the header is listed as waiting.
- A planner gives the same plan or failure as a fresh search.
- `write` changes nothing past the end of the header. That's proved for the `fill` functions in this repository, and any other is given only its own bytes too.

The search isn't proved, so these are only tested, mostly against two plain models on random requests of up to 11 options:
- The header fits in the room, has every required option and has none twice. The call fails for lack of room only if no header is legal.
- Dependencies come first, and exclusions are kept.
- No legal header is worth more, or is as good and shorter, or ties on both with less filler.
- Nothing that's sent is also listed as waiting.

The filler bytes are only tested too, with examples from RFC 7323 and RFC 8200 among others. Indexes and sums that aren't proved safe are checked at run time.
