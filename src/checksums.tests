fn hex_of(algorithm: Algorithm, pieces: [List<u8>]) -> Text {
  var checksum = Checksum.new(algorithm)
  for piece in pieces { checksum.add(piece) }
  checksum.hex()
}

test "each algorithm gives its published checksum" {
  expect Algorithm.all.map(algorithm => hex_of(algorithm, [copy "abc".bytes])) == [
    "900150983cd24fb0d6963f7d28e17f72",
    "a9993e364706816aba3e25717850c26c9cd0d89d",
    "ba7816bf8f01cfea414140de5dae2223b00361a396177a9cb410ff61f20015ad",
  ]
}

test "it doesn't matter where the pieces end" (algorithm: Algorithm, pieces: List<List<u8>>) {
  whole = hex_of(algorithm, [pieces.flat_map(piece => piece)])
  expect hex_of(algorithm, pieces) == whole and whole.size == algorithm.digit_count
}

// The expected values are from Python's hashlib.
test "every size up to three blocks is padded rightly" {
  message = List.filled_by(200, index => u8.wrap(index * 7))
  summaries = Algorithm.all.map(algorithm => {
    hex_of(
      algorithm,
      List.filled_by(200, size => hex_of(algorithm, [copy message[..size]]).into_bytes()),
    )
  })

  expect summaries == [
    "1736b409b36391b34d692fdce6b0cc0b",
    "a0ad81624bb7a3533b28be19562ec6785cedd70f",
    "ca07a79e06ea4c825585cbbf34308733cb36356746a5eec888d7f813ec003999",
  ]
}
