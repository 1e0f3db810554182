import random
import ../headerfit { Alignment, Field, FillerBytes, Format, Option, Plan, Request, fit, ipv6, tcp }
import ./samples { large_request, random_request }

fn required(id: Int, size: Int, multiple: Int, remainder: Int) -> Option {
  Option { id, size, alignment: Alignment { multiple, remainder }, is_required: true }
}

// Writes each option as its id and its size, over bytes that start out dirty.
fn written(format: Format, options: [Option]) -> List<u8> {
  plan = fit(Request { format, options })
  var out = List.filled(plan.size, u8(0xee))
  plan.write(edit out, (field, edit bytes) => {
    bytes[0] = u8(field.id)
    bytes[1] = u8(bytes.size)
  })

  out
}

test "TCP timestamps get the two NOPs of RFC 7323, and the end gets zeros" {
  expect written(tcp, [required(8, 10, 4, 2)]) == [1, 1, 8, 10, 0, 0, 0, 0, 0, 0, 0, 0]
  expect written(tcp, [required(4, 2, 1, 0)]) == [4, 2, 0, 0]
}

test "the IPv6 examples in appendix A of RFC 8200" {
  x = required(0xa, 14, 8, 2)
  y = required(0xb, 9, 4, 3)
  x_bytes: List<u8> = [0xa, 14] + List.filled(12, u8(0))
  y_bytes: List<u8> = [0xb, 9] + List.filled(7, u8(0))
  expect written(ipv6, [x]) == x_bytes
  expect written(ipv6, [y]) == concat([[0], y_bytes, [1, 2, 0, 0]])

  x_first = written(ipv6, [x, Option { ..y, depends_on: [0xa] }])
  expect x_first == concat([x_bytes, [1, 1, 0], y_bytes, [1, 2, 0, 0]])

  y_first = written(ipv6, [Option { ..x, depends_on: [0xb] }, y])
  expect y_first == concat([[0], y_bytes, [1, 4, 0, 0, 0, 0], x_bytes])
}

// TCP's Data Offset counts up to 15 words of 4 bytes, and 20 bytes are fixed. IPv6's Hdr Ext Len
// counts up to 255 words of 8 bytes after the first, and 2 bytes are fixed.
test "the longest header is the longest that its length field can describe" {
  (format, longest) = each((tcp, 15 * 4 - 20), (ipv6, 256 * 8 - 2))
  expect fit(Request { format, options: taking(longest) }).size == longest
  expect fit(Request { format, options: taking(longest + 1) }) fails :no_room
}

// Returns required options that take this many bytes together, and that IPv6 can encode.
fn taking(bytes: Int) -> List<Option> {
  List.filled_by(bytes.ceil_div(257), id => required(id, min(bytes - 257 * id, 257), 1, 0))
}

test "filler may be longer than the format lets an option be" {
  expect fit(Request { format: ipv6, options: [required(9, 2, 1000, 602)] }).fields[0].offset == 600
}

test "an IPv6 receiver skips exactly the gap, however long it is" {
  for gap in 0..600 {
    format = Format { room: 1000, filler: :pad_n }
    bytes = written(format, [required(9, 2, 1000, gap)])
    var at = 0
    while bytes[at] <= 1 {
      at += if bytes[at] == 0 { 1 } else { 2 + Int(bytes[at + 1]) }
    }

    expect at == gap and bytes[at] == 9
  }
}

fn expected_byte(plan: Plan, at: Int) -> Int {
  for field in plan.fields {
    if at < field.offset { return 200 }
    if at < field.offset + field.size { return field.id + 1 }
  }

  if at < plan.size { 201 } else { 0xee }
}

test "each byte is an option's or is filler, and those after the header are kept" (seed: u64) {
  var rng = random.new(seed)
  var request = random_request(edit rng, 6, 32)
  request.format.filler = :bytes(FillerBytes { before_option: 200, at_end: 201 })
  plan = fit(request) catch _ { return }

  var out = [u8(0xee); 40]
  plan.write(edit out, (field, edit bytes) => {
    expect bytes.all(byte => byte == 0)
    bytes.fill(u8(field.id + 1))
  })

  for at, byte in out { expect byte == expected_byte(plan, at) }
}

// The proof follows `write` as far as `fill_field`, and can't see that call `fill`.
test "each field of any size is filled once, in order, and keeps its bytes" (seed: u64) {
  var rng = random.new(seed)
  room = 65_535 >> rng.below(10)
  request = large_request(edit rng, 5, Format { ..ipv6, room, max_option_size: room })
  plan = fit(request) catch _ { return }

  var out = List.filled(plan.size, u8(0xee)), filled = List<Field>()
  plan.write(edit out, (field, edit bytes) => {
    expect bytes == List.filled(field.size, u8(0))
    filled.push(field)
    bytes.fill(u8(field.id + 2))
  })

  expect filled == plan.fields
  for field in plan.fields {
    expect out[field.offset..field.offset + field.size].all(byte => byte == field.id + 2)
  }
}

data NoKey {}

test "a failure in the caller's function is passed on" {
  plan = fit(Request { format: tcp, options: [required(29, 16, 4, 0)] })
  var out = [u8(0); 40]
  expect plan.write(edit out, (_, edit _bytes) => fail NoKey {}) fails NoKey {}
}
