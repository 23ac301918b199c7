// Finds the files that match a preview only by its size and the checksum of no bytes. None of them
// is known to be its backup, but the preview isn't known to have none either.
import ./files { File }
import ./terms

pub type Lookalikes { pub readonly listed: ProofOnly<List<File>>, by_size: Map<Size, List<File>> }
  claim every size: Size {
    every file: File {
      (@by_size.get(size) is some(found) and found.has(file))
        == (@listed.has(file) and file.void_checksum is not none and file.size == size)
    }
  }

pub fn Lookalikes.new(listed: [File]) -> Lookalikes {
  claim result.listed == listed

  unread = listed.filter(file => file.void_checksum is not none)
  Lookalikes { listed: proof_only(listed), by_size: unread.group_by(file => file.size) }
}

pub fn Lookalikes.of(self, image: File) -> List<File> {
  claim every other: File {
    result.has(other) == terms.is_lookalike(other, image, @listed)
  }

  if image.void_checksum is none { return [] }
  found = @by_size.get(image.size) else return []
  found.filter(other => other.void_checksum == image.void_checksum)
}
