// The bytes that go between options, and after the last one.

// `pad_n` stands for IPv6's Pad1 and PadN options (RFC 8200, section 4.2).
pub type Filler = bytes(FillerBytes) | pad_n

// One byte is repeated before an option, and another at the end of the header.
pub data FillerBytes { before_option: u8 = 0, at_end: u8 = 0 }

internal type Gap = before_option | at_end

// A PadN has a type, a length, and as many zeros as that length says.
const pad_n_type: u8 = 1
const longest_pad_n = 2 + 255

// Fills a gap whose bytes are all zero.
internal fn Filler.write(self, edit bytes: [u8], gap: Gap) {
  match self {
    :bytes(each) => bytes.fill(if gap == :at_end { each.at_end } else { each.before_option })
    :pad_n => write_pad_n(edit bytes)
  }
}

// A single byte that's left over stays zero, which is a Pad1.
fn write_pad_n(edit bytes: [u8]) {
  for at in 0..bytes.size - 1 by longest_pad_n {
    bytes[at] = pad_n_type
    bytes[at + 1] = u8(min(bytes.size - at, longest_pad_n) - 2)
  }
}
