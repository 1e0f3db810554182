// A TCP receiver has more to say than one header can hold. Every packet needs timestamps, and the
// SACK blocks and a user timeout go when there's room. It prints the options of four packets.

import ../headerfit { Alignment, Entries, Field, Option, Planner, Request, tcp }

// Each option's id is its TCP kind.
const sack = 5
const timestamps = 8
const user_timeout = 28

// This puts the 32-bit numbers after an option's kind and length on a word boundary.
const after_kind_and_length = Alignment { multiple: 4, remainder: 2 }

data Block { start: u32, end: u32 }
data Backlog { blocks: List<Block>, timeout_seconds: u16? }

fn Backlog.request(self) -> Request {
  var options: List<Option> = [
    Option { id: timestamps, size: 10, alignment: after_kind_and_length, is_required: true },
  ]

  if not @blocks.is_empty() {
    // The first block is the most recent, and matters most.
    entries = Entries { size: 8, values: List.filled_by(@blocks.size, i => u32(60 / (i + 1))) }
    options.push(Option { id: sack, size: 2, entries, alignment: after_kind_and_length })
  }

  if @timeout_seconds is not none {
    options.push(Option { id: user_timeout, size: 4, value: 25 })
  }

  Request { format: tcp, options }
}

fn Backlog.encode(self, field: Field, edit bytes: [u8], now: u32) {
  bytes[0] = u8(field.id)
  bytes[1] = u8(field.size)
  if field.id == timestamps {
    bytes.store_be32(2, now)
  } else if field.id == sack {
    for i, block in @blocks[..field.entry_count] {
      bytes.store_be32(2 + 8 * i, block.start)
      bytes.store_be32(6 + 8 * i, block.end)
    }
  } else if @timeout_seconds is some(seconds) {
    bytes.store_be16(2, seconds)
  }
}

// Returns what's left for the next packet.
fn Backlog.send(self, edit planner: Planner, now: u32) -> Backlog {
  plan = planner.fit(@request())
  var header = [u8(0); 40]
  plan.write(edit header, (field, edit bytes) => @encode(field, edit bytes, now))
  words = header[..plan.size].chunks(4).map(word => word.load_be32(0).hex(8))
  Console.print("packet {now}: {words.join(" ")}")

  var left = Backlog { blocks: [], timeout_seconds: none }
  for waiting in plan.waiting {
    match waiting.part {
      :entries_from(first) => left.blocks = @blocks[first..]
      :whole if waiting.id == sack => left.blocks = copy @blocks
      :whole => left.timeout_seconds = @timeout_seconds
    }
  }

  left
}

fn main() {
  blocks = [u32(0x5000), 0x4000, 0x3000, 0x2000].map(start => Block { start, end: start + 0x100 })
  var backlog = Backlog { blocks, timeout_seconds: 300 }, planner = Planner.new()
  for now in u32(1)..=4 {
    backlog = backlog.send(edit planner, now)
    if not backlog.blocks.is_empty() { Console.print("  {backlog.blocks.size} blocks wait") }
  }

  Console.print("4 packets took {planner.searches} searches")
}
