// Finds a file's copies in a listing, whatever they're called there.
import ./edit_terms
import ./files { File }
import ./terms
import ./upload_terms

pub type Copies { pub readonly listed: List<File>, by_checksum: Map<Text?, List<File>> }
  claim every file in @listed {
    @by_checksum.get(file.checksum) is some(found) and found.has(file)
  }
  claim every checksum, found in @by_checksum {
    every file in found { @listed.has(file) and file.checksum == checksum }
  }

pub fn Copies.new(take listed: List<File>) -> Copies {
  claim result.listed == old listed

  by_checksum = listed.group_by(file => file.checksum)
  Copies { listed, by_checksum }
}

// This stops at the first, since a backup can have thousands of editing files with the same bytes.
pub fn Copies.first_of(self, file: File) -> File? {
  claim (result is not none) == terms.has_match(file, @listed)

  @with_checksum_of(file).first_where(other => is_whole_copy(other, file))
}

pub fn Copies.has(self, file: File) -> Bool { @first_of(file) is not none }

// Whether another of the listing's editing files has the same bytes.
pub fn Copies.has_twin(self, edit_file: File) -> Bool {
  claim result == edit_terms.has_twin(edit_file, @listed)

  @with_checksum_of(edit_file).any(other => {
    other != edit_file and other.kind is :edit_file and other.size == edit_file.size
  })
}

// Returns a file that has this one's checksum, whatever its size.
pub fn Copies.first_of_any_size(self, file: File) -> File? {
  claim if result is some(found) {
    @listed.has(found) and upload_terms.has_checksum_of(found, file)
  } else {
    every other in @listed { not upload_terms.has_checksum_of(other, file) }
  }

  @with_checksum_of(file).first_where(other => can_stand_in(other, file))
}

// Returns these files' homes, which are the copies that show where they went. An empty file is a
// copy of every other, so it has none.
pub fn Copies.homes_of(self, members: [File]) -> List<File> {
  claim every home: File {
    result.has(home) == any file in members { terms.is_home_of(home, file, @listed) }
  }

  members.filter(file => file.size > 0).flat_map(file => {
    @with_checksum_of(file).filter(other => is_whole_copy(other, file))
  })
}

fn Copies.with_checksum_of(self, file: File) -> [File] {
  from self

  if file.checksum is not none and @by_checksum.get(file.checksum) is some(found) {
    found
  } else {
    []
  }
}

fn is_whole_copy(other: File, file: File) -> Bool {
  other.size == file.size and can_stand_in(other, file)
}

// A picture with a raw file's checksum is misnamed or mislisted, and neither is worth a card.
fn can_stand_in(other: File, file: File) -> Bool {
  file.kind is not :raw or other.kind is not :picture
}
