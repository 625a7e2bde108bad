import ./prices

fn written(fill: fn(edit Writer)) -> List<u8> {
  var writer = Writer.append_to([])
  fill(edit writer)
  writer.finish()
}

test "numbers, worked by hand" {
  expect written((edit writer) => writer.number(0, 0)) == [0b1_0000000]
  expect written((edit writer) => writer.number(4, 0)) == [0b00101_000]
  expect written((edit writer) => writer.number(6, 2)) == [0b010_10_000]
}

type Count = Int where 0 <= it <= 1 << 48

test "a number reads back, and takes the bits that it's priced at" (value: Count, low_bits: Width) {
  bytes = written((edit writer) => writer.number(value, low_bits))
  var reader = Reader.new(bytes)
  expect reader.number(low_bits) == value
  expect reader.stream.position == prices.number_bits(value, low_bits)
  reader.finish()
}

test "texts read back" (extra: List<Text>) {
  // These share half of a character, and more bytes than the field can count.
  texts = extra + ["é", "è", "x".repeat(40), "x".repeat(41), ""]
  bytes = written((edit writer) => writer.texts(texts))
  var reader = Reader.new(bytes)
  expect reader.texts() == texts
}

test "a number that's endless or too large is refused" {
  bytes = List.filled(7, u8(0)) + List.filled(each(0, 9), u8(255))
  var reader = Reader.new(bytes)
  expect reader.number(0) fails Malformed {}
}
