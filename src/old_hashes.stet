// MD5 (RFC 1321) and SHA-1 (RFC 3174), which some cloud providers still list. They gather and pad
// their blocks in the same way, but in opposite byte orders.

pub type Kind = md5 | sha1

const block_size = 64

pub type Hash {
  kind: Kind,
  words: [u32; 5],    // MD5 uses the first four.
  pending: List<u8>,  // The start of the next block.
  bit_count: u64,
}

pub fn Hash.new(kind: Kind) -> Hash {
  words: [u32; 5] = [0x67452301, 0xefcdab89, 0x98badcfe, 0x10325476, 0xc3d2e1f0]
  Hash { kind, words, pending: [], bit_count: 0 }
}

pub fn Hash.add(edit self, piece: [u8]) {
  @bit_count = @bit_count +% u64(piece.size) *% 8
  @pending.extend(piece)
  whole_size = @pending.size - @pending.size % block_size
  for block in @pending[..whole_size].chunks(block_size) {
    match @kind {
      :md5 => mix_md5(edit @words, block)
      :sha1 => mix_sha1(edit @words, block)
    }
  }

  @pending.remove_range(0, whole_size)
}

pub fn Hash.digest(self) -> List<u8> {
  // A one bit and then zeros leave just room in a block for the message's length.
  zeros = List.filled((block_size - 9 - @pending.size).floor_mod(block_size), u8(0))
  length = if @kind is :md5 { @bit_count.le_bytes() } else { @bit_count.be_bytes() }
  var padded = copy self
  padded.add(concat([[0x80], zeros, length]))

  var digest = List<u8>()
  match @kind {
    :md5 => for word in padded.words[..4] { digest.put_le32(word) }
    :sha1 => for word in padded.words { digest.put_be32(word) }
  }

  digest
}

// The first 32 bits of the sines of 1 to 64.
const md5_sines: [u32; 64] = [
  0xd76aa478, 0xe8c7b756, 0x242070db, 0xc1bdceee, 0xf57c0faf, 0x4787c62a, 0xa8304613, 0xfd469501,
  0x698098d8, 0x8b44f7af, 0xffff5bb1, 0x895cd7be, 0x6b901122, 0xfd987193, 0xa679438e, 0x49b40821,
  0xf61e2562, 0xc040b340, 0x265e5a51, 0xe9b6c7aa, 0xd62f105d, 0x02441453, 0xd8a1e681, 0xe7d3fbc8,
  0x21e1cde6, 0xc33707d6, 0xf4d50d87, 0x455a14ed, 0xa9e3e905, 0xfcefa3f8, 0x676f02d9, 0x8d2a4c8a,
  0xfffa3942, 0x8771f681, 0x6d9d6122, 0xfde5380c, 0xa4beea44, 0x4bdecfa9, 0xf6bb4b60, 0xbebfbc70,
  0x289b7ec6, 0xeaa127fa, 0xd4ef3085, 0x04881d05, 0xd9d4d039, 0xe6db99e5, 0x1fa27cf8, 0xc4ac5665,
  0xf4292244, 0x432aff97, 0xab9423a7, 0xfc93a039, 0x655b59c3, 0x8f0ccc92, 0xffeff47d, 0x85845dd1,
  0x6fa87e4f, 0xfe2ce6e0, 0xa3014314, 0x4e0811a1, 0xf7537e82, 0xbd3af235, 0x2ad7d2bb, 0xeb86d391,
]

const md5_rotations: [u8; 16] = [7, 12, 17, 22, 5, 9, 14, 20, 4, 11, 16, 23, 6, 10, 15, 21]

fn mix_md5(edit words: [u32; 5], block: [u8]) {
  require block.size == block_size

  var a = words[0], b = words[1], c = words[2], d = words[3]
  for step in 0..64 {
    (mixed, index): (u32, Int) = match step / 16 {
      0 => ((b & c) | (~b & d), step)
      1 => ((d & b) | (~d & c), 5 * step + 1)
      2 => (b ^ c ^ d, 3 * step + 5)
      else => (c ^ (b | ~d), 7 * step)
    }

    word = block.le32(index % 16 * 4) else panic("a block has 16 words")
    sum = a +% md5_sines[step] +% word +% mixed
    (a, b, c, d) = (d, b +% sum.rotate_left(md5_rotations[step / 16 * 4 + step % 4]), b, c)
  }

  for index, word in [a, b, c, d] { words[index] = words[index] +% word }
}

fn mix_sha1(edit words: [u32; 5], block: [u8]) {
  require block.size == block_size

  // This holds the words of the last 16 steps.
  var recent: [u32; 16] = [0; 16]
  var a = words[0], b = words[1], c = words[2], d = words[3], e = words[4]
  for step in 0..80 {
    word = if step < 16 {
      block.be32(step * 4) else panic("a block has 16 words")
    } else {
      (recent[(step - 3) % 16]
        ^ recent[(step - 8) % 16]
        ^ recent[(step - 14) % 16]
        ^ recent[step % 16]).rotate_left(1)
    }

    recent[step % 16] = word
    (mixed, constant): (u32, u32) = match step / 20 {
      0 => ((b & c) | (~b & d), 0x5a827999)
      1 => (b ^ c ^ d, 0x6ed9eba1)
      2 => ((b & c) | (b & d) | (c & d), 0x8f1bbcdc)
      else => (b ^ c ^ d, 0xca62c1d6)
    }

    sum = e +% constant +% word +% mixed +% a.rotate_left(5)
    (a, b, c, d, e) = (sum, a, b.rotate_left(30), c, d)
  }

  for index, word in [a, b, c, d, e] { words[index] = words[index] +% word }
}
