// Works out a file's checksum a piece at a time.
import codec
import sha256 { Sha256 }
import ./old_hashes

pub table Algorithm | digit_count: Int {
  md5               | 32
  sha1              | 40
  sha256            | 64
}

type State = older(old_hashes.Hash) | sha256(Sha256)

// `added` is all that the checksum is of, so that a claim can say that no byte was missed.
pub type Checksum { state: State, pub readonly added: ProofOnly<List<u8>> }

pub fn Checksum.new(algorithm: Algorithm) -> Checksum {
  claim result.added.is_empty()

  state: State = match algorithm {
    :md5 => :older(old_hashes.Hash.new(:md5))
    :sha1 => :older(old_hashes.Hash.new(:sha1))
    :sha256 => :sha256(Sha256.new())
  }

  Checksum { state, added: proof_only([]) }
}

pub fn Checksum.add(edit self, piece: [u8]) {
  claim @added == old @added + piece

  match edit @state {
    :older(hash) => hash.add(piece)
    :sha256(hash) => hash.add(piece)
  }

  @added = proof_only(@added + piece)
}

pub fn Checksum.hex(self) -> Text {
  match @state {
    :older(hash) => codec.hex(hash.digest())
    :sha256(hash) => codec.hex(hash.digest())
  }
}
