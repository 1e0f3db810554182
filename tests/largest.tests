import ../headerfit { Entries, Format, Option, Request, fit, tcp }
import ./helpers { wasteful }

test "a request that defeats the bound is still solved" {
  set_time_limit(120s)
  expect fit(Request { format: tcp, options: wasteful(13) }).total_value == 20 * 10 + 12 * 13 / 2
}

test "the search gives up at max_states" {
  request = Request { format: tcp, options: wasteful(64), max_states: 10_000 }
  expect fit(request) fails :too_many_states(10_000)
}

test "the largest room can be filled with the largest values" {
  most = u32.max_value()
  entries = Entries { size: 1, values: List.filled(70_000, most) }
  option = Option { id: 1, size: 1, value: most, entries }
  plan = fit(Request { format: Format { room: 65_535, start: 65_535 }, options: [option] })
  expect plan.size == 65_535 and plan.total_value == 65_535 * Int(most)
  expect plan.waiting[0].part == :entries_from(65_534)
}

test "options that are far too large wait, or fail if they're required" {
  entries = Entries { size: 65_535, values: List.filled(70_000, u32.max_value()), minimum: 69_000 }
  huge = Option { id: 1, size: 65_535, entries }
  expect fit(Request { format: tcp, options: [huge] }).fields == []
  expect fit(Request {
    format: tcp,
    options: [Option { ..huge, is_required: true }],
  }) fails :no_room
}

test "the largest minimum that fits is sent, and any larger one waits" {
  minimum = each(65_534, 65_535, 65_536)
  entries = Entries { size: 1, values: List.filled(70_000, u32(1)), minimum }
  option = Option { id: 1, size: 1, entries }
  plan = fit(Request { format: Format { room: 65_535 }, options: [option] })
  expect plan.waiting[0].part == if minimum == 65_534 { :entries_from(65_534) } else { :whole }
}

test "the default max_states is enough for 16 such options in 60 bytes" {
  set_time_limit(120s)
  plan = fit(Request { format: Format { ..tcp, room: 60 }, options: wasteful(16) })
  expect plan.total_value == 30 * 10 + 15 * 16 / 2
}
