// Times the package on usual requests, and on ones that are made to be hard. Any argument picks the
// cases whose names contain it.

import random { Rng }
import ../headerfit {
  Alignment, Entries, Format, Option, Planner, Problem, Request, fit, ipv6, tcp,
}

const samples_per_case = 16

fn at(multiple: Int, remainder: Int) -> Alignment { Alignment { multiple, remainder } }

// Every option fits, so only their order is in question.
fn tcp_syn() -> Request {
  options: List<Option> = [
    Option { id: 2, size: 4, alignment: at(4, 0), is_required: true },
    Option { id: 4, size: 2, value: 5 },
    Option { id: 8, size: 10, value: 5, alignment: at(4, 2) },
    Option { id: 3, size: 3, value: 9 },
    Option { id: 34, size: 10, value: 2, alignment: at(2, 0) },
  ]

  Request { format: tcp, options }
}

// Twice as many bytes are on offer as will fit.
fn tcp_crowded() -> Request {
  blocks = Entries { size: 8, values: [30, 12, 6, 3] }
  options: List<Option> = [
    Option { id: 8, size: 10, alignment: at(4, 2), is_required: true },
    Option { id: 5, size: 2, entries: blocks, alignment: at(4, 2) },
    Option { id: 30, size: 8, value: 25, alignment: at(4, 0) },
    Option { id: 31, size: 16, value: 20, alignment: at(4, 0), depends_on: [30], excludes: [32] },
    Option { id: 32, size: 4, value: 7, depends_on: [30] },
    Option { id: 28, size: 4, value: 4, alignment: at(2, 0) },
  ]

  Request { format: tcp, options }
}

fn random_alignment(edit rng: Rng) -> Alignment {
  multiple = 1 << rng.below(4)
  at(multiple, rng.below(multiple))
}

// Sizes, values and alignments have nothing to do with each other, and a quarter have entries.
fn mixed(edit rng: Rng, id: Int) -> Option {
  var option = Option { id, size: 2 + rng.below(9), alignment: random_alignment(edit rng) }
  option.value = u32(1 + rng.below(100))
  if rng.below(4) == 0 {
    values = List.filled_by(4, i => option.value >> i)
    option.entries = Entries { size: 2 << rng.below(3), values }
  }

  option
}

// Every option leaves a gap, so far fewer fit than their sizes suggest.
fn gaps(edit rng: Rng, id: Int) -> Option {
  Option { id, size: 2 + rng.below(2), value: u32(100 + rng.below(10)), alignment: at(4, 0) }
}

// Every option has entries, every byte is worth about the same, and every option leaves a gap. So a
// great many headers are nearly as good as the best, and all look better than they are.
fn hostile(edit rng: Rng, id: Int) -> Option {
  values = List.filled_by(8, _ => u32(1000 + rng.below(10)))
  entries = Entries { size: 2, values, minimum: 0 }
  Option { id, size: 1, value: u32(1000 + rng.below(10)), entries, alignment: at(2, 0) }
}

// This keeps few states, but tries each with thousands of counts of entries.
fn long_lists() -> Request {
  entries = Entries { size: 1, values: List.filled(30_000, u32(1)) }
  Request {
    format: Format { room: 45_000 },
    options: [1, 2].map(id => Option { id, size: 1, entries }),
  }
}

// Every option leaves a gap and every entry is worth the same, so almost nothing can be dropped.
fn level_lists(count: Size, entry_count: Size, format: Format) -> Request {
  entries = Entries { size: 2, values: List.filled(entry_count, u32(1000)), minimum: 0 }
  option = Option { id: 0, size: 1, value: 1000, entries, alignment: at(2, 0) }
  Request { format, options: List.filled_by(count, id => Option { ..option, id }) }
}

// This has no entries, but a subset's ends are far apart, and each offset between them is visited.
fn far_apart() -> Request {
  var rng = random.new(1)
  options = List.filled_by(20, id => Option {
    id,
    size: 1 + rng.below(8),
    value: u32(100 + rng.below(10)),
    alignment: at(16_384, rng.below(16_384)),
  })

  Request { format: Format { room: 65_535 }, options }
}

fn samples(count: Size, room: Int, make: fn(edit Rng, Int) -> Option) -> List<Request> {
  var rng = random.new(1)
  List.filled_by(samples_per_case, _ => Request {
    format: Format { ..tcp, room },
    options: List.filled_by(count, id => make(edit rng, id)),
  })
}

// Returns the time for one call, in microseconds. A quick call is repeated for long enough to time.
fn time_call(call: fn() -> Int fails Problem) -> F64 {
  var calls = 1
  loop {
    start = Clock.monotonic()

    // The answers are used, so that the compiler can't drop the work.
    for _ in 0..calls {
      if call() < 0 { panic("a plan's value is negative") }
    }

    elapsed = Clock.monotonic() - start
    if elapsed >= 5ms { return elapsed.float_seconds() * 1e6 / F64(calls) }
    calls *= 4
  }
}

fn value_if_found(request: Request) -> Int {
  fit(request).total_value catch :too_many_states(_) { 0 }
}

// Does all that a sender does for a packet: it finds the plan and writes the header.
fn send(edit planner: Planner, request: Request) -> Int {
  var header = [u8(0); 40]
  planner.fit(request).write(edit header, (field, edit bytes) => {
    bytes[0] = u8(field.id)
    bytes[1] = u8(bytes.size)
  })

  Int(header[3])
}

// Returns a planner that's full of requests that are nearly the same as a crowded one.
fn busy_planner() -> Planner {
  var planner = Planner.new(), request = tcp_crowded()
  for value in u32(100)..200 {
    request.options[5].value = value
    _ = planner.fit(request)
  }

  planner
}

fn report(name: Str, requests: [Request], job: fn(Request) -> Int fails Problem = value_if_found) {
  if not Env.args().all(word => name.contains(word)) { return }

  var times = requests.map(request => time_call(() => job(request)))
  times.sort_by(time => time)
  columns =
    [times[times.size / 2], times[times.size - 1]].map(time => time.to_fixed(2).pad_start(14))
  Console.print("{name.pad_end(28)}{columns.join("")}")
  _ = Stdout.flush()
}

fn main() {
  Console.print("microseconds for a request          median       slowest")
  var planner = busy_planner()
  report("tcp syn, cached, written", [tcp_syn()], request => send(edit planner, request))
  report("tcp crowded, cached, written", [tcp_crowded()], request => send(edit planner, request))
  report("tcp syn", [tcp_syn()])
  report("tcp crowded", [tcp_crowded()])
  for count in [8, 12, 16] {
    report("mixed, {count} in 40 bytes", samples(count, 40, mixed))
    report("gaps, {count} in 40 bytes", samples(count, 40, gaps))
    report("hostile, {count} in 40 bytes", samples(count, 40, hostile))
  }

  for count in [32, 64] {
    report("mixed, {count} in 40 bytes", samples(count, 40, mixed))
    report("gaps, {count} in 40 bytes", samples(count, 40, gaps))
  }

  report("mixed, 16 in 2040 bytes", samples(16, 2040, mixed))
  report("30,000 entries, twice", [long_lists()])
  report("1,000 entries, 10 in 2,046", [
    level_lists(10, 1000, Format { ..ipv6, max_option_size: 2046 }),
  ])
  report("far apart, 20 in 65,535", [far_apart()])
  report("hostile, 16 in 60 bytes", samples(16, 60, hostile))
  for count in [20, 64] {
    report("hostile, {count}, to give up", samples(count, 40, hostile))
  }
}
