// Finds a file's copies in a listing, whatever they're called there.
import ./files { File }
import ./terms

pub type Copies { pub readonly listed: List<File>, by_checksum: Map<Text?, List<File>> }
  claim every file in @listed {
    @by_checksum.get(file.checksum) is some(found) and found.has(file)
  }
  claim every checksum, found in @by_checksum {
    every file in found { @listed.has(file) and file.checksum == checksum }
  }

pub fn Copies.new(take listed: List<File>) -> Copies {
  claim result.listed == old listed

  by_checksum = listed.group_by(file => file.checksum)
  Copies { listed, by_checksum }
}

// Returns the files that could take this one's place, whatever their size.
pub fn Copies.with_checksum_of(self, file: File) -> List<File> {
  if file.checksum is none { return [] }
  found = @by_checksum.get(file.checksum) else return []
  found.filter(other => can_stand_in(other, file))
}

pub fn Copies.all_of(self, file: File) -> List<File> {
  claim result.is_empty() == not terms.has_match(file, @listed)

  @with_checksum_of(file).filter(other => other.size == file.size)
}

// Returns the copies that show where these files went. An empty file is a copy of every other.
pub fn Copies.traces_of(self, members: [File]) -> List<File> {
  members.filter(file => file.size > 0).flat_map(file => @all_of(file))
}

// A picture with a raw file's checksum is misnamed or mislisted, and neither is worth a card.
fn can_stand_in(other: File, file: File) -> Bool {
  file.kind is not :raw or other.kind is not :picture
}
