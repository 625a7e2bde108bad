// The kinds of field that a packed file is made of. Bits are written highest first.
//
//   number(k)  the exponential Golomb code. With h = (n >> k) + 1, it's a zero for each bit of h
//              after its first, then h, and then the low k bits of n
//   texts      number(2) of them. Each has 5 bits for how many bytes it shares with the start of
//              the one before, number(1) for how many more it has, and those bytes
must only panic explicitly

import cursor/bits
import ./prices { Width }

// The bits don't follow the format.
pub data Malformed {}

const shared_width = 5
const max_shared = 31

// No list has 2^48 items, so no number that was written is wider than this.
const max_number_width = 49

pub type Writer { stream: bits.Writer }

pub fn Writer.append_to(take start: List<u8>) -> Writer {
  Writer { stream: bits.Writer.append_to(start) }
}

pub fn Writer.finish(take self) -> List<u8> { @stream.finish() }

pub fn Writer.fixed(edit self, value: Size, width: Width) {
  if value >> width != 0 { panic("a field's width is chosen to fit its values") }
  @stream.put(value, width)
}

pub fn Writer.flag(edit self, value: Bool) { @stream.put(Int(value), 1) }

pub fn Writer.number(edit self, value: Size, low_bits: Width) {
  high = (value >> low_bits) + 1
  rest = high.bit_width() - 1

  // The stream takes 32 bits at a time, and keeps the low ones of what it's given.
  @stream.unary(u32(rest))
  if rest > 32 { @stream.put(high >> 32, rest - 32) }
  @stream.put(high, min(rest, 32))
  @stream.put(value, low_bits)
}

pub fn Writer.texts(edit self, texts: [Text]) {
  @number(texts.size, 2)
  var previous: [u8] = ""
  for text in texts {
    most = min(min(previous.size, text.size), max_shared)
    var shared: Size = 0
    while shared < most and previous[shared] == text.bytes[shared] { shared += 1 }
    @fixed(shared, shared_width)
    @number(text.size - shared, 1)
    for byte in text.bytes[shared..] { @fixed(byte, 8) }
    previous = text.bytes
  }
}

pub type Reader { stream: bits.Reader }

pub fn Reader.new(input: [u8]) -> Reader { Reader { stream: bits.reader(input) } }

// Fails unless all that's left is the zeros that fill the last byte.
pub fn Reader.finish(edit self) {
  if @stream.align() != 0 or @stream.remaining() > 0 { fail Malformed {} }
}

pub fn Reader.fixed(edit self, width: Width) -> u32 {
  u32(@stream.unsigned(width) catch _ { fail Malformed {} })
}

pub fn Reader.flag(edit self) -> Bool { @fixed(1) == 1 }

pub fn Reader.number(edit self, low_bits: Width) -> Size {
  rest = @stream.unary() catch _ { fail Malformed {} }
  if rest > max_number_width - low_bits { fail Malformed {} }
  high = (1 << rest) + (@stream.unsigned(rest) catch _ { fail Malformed {} })
  ((high - 1) << low_bits) + @fixed(low_bits)
}

// Nothing is allocated ahead for a count, so a false one just runs out of bits.
pub fn Reader.texts(edit self) -> List<Text> {
  var texts = List<Text>(), bytes = List<u8>()
  for _ in 0..@number(2) {
    shared = @fixed(shared_width)
    if shared > bytes.size { fail Malformed {} }
    bytes.truncate(shared)
    for _ in 0..@number(1) { bytes.push(u8(@fixed(8))) }
    texts.push(bytes.utf8() else fail Malformed {})
  }

  texts
}
