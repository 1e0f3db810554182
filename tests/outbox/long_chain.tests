// An option that needs more than 64 options in its header can't be searched for.

import ../../headerfit { Blocked, Entries, Option, Problem, Request, ipv6 }
import ../helpers { numbers, outbox_with, packet, summary }

// Each of these 64 depends on the one before, so with timestamps the last one needs 65 options.
fn chain() -> List<Option> {
  numbers(101, 164)
    .map(id => Option { id, size: 1, depends_on: if id > 101 { [id - 1] } else { [] } })
}

test "an option that needs more than 64 is blocked for a problem that shows without a search" {
  request = Request { ..packet(), format: ipv6 }
  expect outbox_with(chain(), patience: 9).blocked(request) == []
  expect outbox_with(chain(), patience: 9).blocked(packet())
    == numbers(131, 164).map(id => Blocked { id, problem: :no_room })

  last = Option { id: 164, size: 1, depends_on: [163] }
  (option, problem) = each<(Option, Problem)>(
    (Option { ..last, size: 258 }, :no_room),
    (Option { ..last, size: 258, excludes: [164, 7, 8] }, :conflict(164, 8)),
    (Option { ..last, depends_on: [163, 7] }, :missing_dependency(164, 7)),
    (Option { ..last, entries: Entries { size: 1, values: [] } }, :too_few_entries(164)),
  )

  outbox = outbox_with(chain()[..63] + [option], patience: 9)
  expect outbox.blocked(request) == [Blocked { id: 164, problem }]
}

test "an option that needs more than 64 only fails a packet once it's on the short list" {
  var outbox = outbox_with(chain()[..63], patience: 9)
  var request = Request { ..packet(), format: ipv6 }
  outbox.put(chain()[63], 1)
  expect outbox.next_packet(request).is_from_short_list
  expect outbox.next_packet(request) fails :too_many_options(65)
  expect outbox.next_packet(packet()).is_from_short_list
}

test "withdrawing ends the jam of an option that needs more than 64" {
  var outbox = outbox_with(chain()[..63], patience: 9)
  outbox.put(chain()[63], 0)
  request = Request { ..packet(), format: ipv6 }
  expect outbox.blocked(request) == []
  for _ in 0..2 {
    expect outbox.next_packet(request) fails :too_many_options(65)
  }

  _ = outbox.withdraw(164)
  expect summary(outbox.next_packet(request)) == "8, 101, 102, 103, 104: 14 bytes, worth 0"
  expect outbox.repeats() == numbers(101, 104)
}
