// Offers an option whose minimum of entries is worth more than an Int can hold. The list takes 8
// GiB, so the gate doesn't run this. To run it:
//
//     stet build slow/huge_minimum.stet -o tmp/huge_minimum && tmp/huge_minimum

import ../headerfit { Entries, Option, Request, Waiting, fit, tcp }

const count = (1 << 31) + 1

fn main() {
  var request = Request { format: tcp, options: [Option { id: 1, size: 4, value: 1 }] }
  entries = Entries { size: 1, values: List.filled(count, u32.max_value()), minimum: count }
  request.options.push(Option { id: 2, size: 1, entries })

  plan = fit(request)
  if plan.total_value != 1 or plan.waiting != [Waiting { id: 2 }] {
    panic("only the huge option should wait")
  }

  request.options[1].is_required = true
  _ = fit(request) catch :no_room {
    Console.print("passed")
    return
  }

  panic("there should be no room for the huge option")
}
