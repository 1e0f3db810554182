// A TCP receiver has more to say than one header can hold. Every packet needs timestamps, and the
// SACK blocks and a user timeout wait in an outbox until there's room. It prints the options of
// four packets.

import ../headerfit { Alignment, Entries, Field, Option, Outbox, Request, tcp }

// Each option's id is its TCP kind.
const sack = 5
const timestamps = 8
const user_timeout = 28

// This puts the 32-bit numbers after an option's kind and length on a word boundary.
const after_kind_and_length = Alignment { multiple: 4, remainder: 2 }

const every_packet = Request {
  format: tcp,
  options: [
    Option { id: timestamps, size: 10, alignment: after_kind_and_length, is_required: true },
  ],
}

data Block { start: u32, end: u32 }

// This never changes, since each field says which of the blocks it carries.
data News { blocks: List<Block>, timeout_seconds: u16 }

fn News.put_in(self, edit outbox: Outbox) {
  // The first block is the most recent, and matters most.
  entries = Entries { size: 8, values: List.filled_by(@blocks.size, i => u32(60 / (i + 1))) }
  outbox.put(Option { id: sack, size: 2, entries, alignment: after_kind_and_length }, patience: 1)
  outbox.put(Option { id: user_timeout, size: 4, value: 25 }, patience: 2)
}

fn News.encode(self, field: Field, edit bytes: [u8], now: u32) {
  bytes[0] = u8(field.id)
  bytes[1] = u8(field.size)
  if field.id == timestamps {
    bytes.store_be32(2, now)
  } else if field.id == sack {
    for i, block in @blocks[field.first_entry..field.first_entry + field.entry_count] {
      bytes.store_be32(2 + 8 * i, block.start)
      bytes.store_be32(6 + 8 * i, block.end)
    }
  } else {
    bytes.store_be16(2, @timeout_seconds)
  }
}

fn News.send(self, edit outbox: Outbox, now: u32) {
  plan = outbox.next_packet(every_packet)
  var header = [u8(0); 40]
  plan.write(edit header, (field, edit bytes) => @encode(field, edit bytes, now))
  words = header[..plan.size].chunks(4).map(word => word.load_be32(0).hex(8))
  Console.print("packet {now}: {words.join(" ")}")

  if plan.waiting.first_where(waiting => waiting.id == sack) is some(unsent) {
    Console.print("  {@blocks.size - unsent.first_entry()} blocks wait")
  }
}

fn main() {
  blocks = [u32(0x5000), 0x4000, 0x3000, 0x2000].map(start => Block { start, end: start + 0x100 })
  news = News { blocks, timeout_seconds: 300 }
  var outbox = Outbox.new()
  news.put_in(edit outbox)
  for now in u32(1)..=4 { news.send(edit outbox, now) }
  Console.print("4 packets took {outbox.searches} searches")
}
