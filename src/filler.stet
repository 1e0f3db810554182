// The bytes that go between options, and after the last one.

// `pad_n` stands for IPv6's Pad1 and PadN options (RFC 8200, section 4.2).
pub type Filler = bytes(FillerBytes) | pad_n

// One byte is repeated before an option, and another at the end of the header.
pub data FillerBytes { before_option: u8 = 0, at_end: u8 = 0 }

internal type Gap = before_option | at_end

// A PadN has a type, a length, and as many zeros as that length says.
const pad_n_type: u8 = 1
const longest_pad_n = 2 + 255

// Whether some bytes are the right filler for a gap.
internal spec fn Filler.fills(self, bytes: [u8], gap: Gap) -> Bool {
  match (self, gap) {
    (:bytes(each), :before_option) => every byte in bytes { byte == each.before_option }
    (:bytes(each), :at_end) => every byte in bytes { byte == each.at_end }
    (:pad_n, _) => is_ipv6_padding(bytes)
  }
}

// Whether an IPv6 receiver would read these bytes as nothing but whole Pad1 and PadN options.
spec fn is_ipv6_padding(bytes: [u8]) -> Bool {
  if bytes.is_empty() { return true }
  if bytes[0] == 0 { return is_ipv6_padding(bytes[1..]) }
  if bytes[0] != 1 or bytes.size < 2 { return false }

  size = 2 + Int(bytes[1])
  size <= bytes.size and (every at in 2..size { bytes[at] == 0 }) and is_ipv6_padding(bytes[size..])
}

// Fills a gap whose bytes are all zero.
internal fn Filler.write(self, edit bytes: [u8], gap: Gap) {
  proved require every byte in bytes { byte == 0 }
  claim @fills(bytes, gap)

  match self {
    :bytes(each) => bytes.fill(if gap == :at_end { each.at_end } else { each.before_option })
    :pad_n => write_pad_n(edit bytes)
  }
}

// A single byte that's left over stays zero, which is a Pad1.
fn write_pad_n(edit bytes: [u8]) {
  proved require every byte in bytes { byte == 0 }
  claim is_ipv6_padding(bytes)

  for at in 0..bytes.size - 1 by longest_pad_n {
    // The bytes so far are those that `reads_as_padding` is about.
    invariant every i, byte in bytes {
      byte == if i < at { pad_n_byte(i, bytes.size) } else { 0 }
    }

    bytes[at] = pad_n_type
    bytes[at + 1] = u8(min(bytes.size - at, longest_pad_n) - 2)
  }

  proof reads_as_padding(bytes)
}

// What write_pad_n leaves at an index of a gap.
spec fn pad_n_byte(at: Int, size: Int) -> Int {
  match at % longest_pad_n {
    0 if at + 1 < size => 1
    1 => min(size - at + 1, longest_pad_n) - 2
    else => 0
  }
}

proof fn reads_as_padding(bytes: [u8]) {
  require every at, byte in bytes { byte == pad_n_byte(at, bytes.size) }
  claim is_ipv6_padding(bytes)

  if bytes.size >= longest_pad_n { reads_as_padding(bytes[longest_pad_n..]) }
}
