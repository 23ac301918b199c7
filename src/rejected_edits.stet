// Finds copies of an edit among the rejects, whether they're alone or beside an image.
import ./edit_index { EditIndex }
import ./edit_terms
import ./exposures
import ./files { File, is_copy }
import ./terms

// Two cards' rejects can have the same paths, so each listing's edits are tied to its own images.
pub type RejectedEdits {
  pub readonly listings: ProofOnly<List<List<File>>>,
  by_listing: List<EditIndex>,
  orphans_by_name: Map<Text, List<File>>,
}
  claim @by_listing.size == @listings.size
  claim every at, index in @by_listing { index.listed == @listings[at] }
  claim are_orphans_by_name(@orphans_by_name, @listings)

spec fn are_orphans_by_name(by_name: Map<Text, List<File>>, listings: [List<File>]) -> Bool {
  opaque
  every name: Text {
    every file: File {
      (by_name.get(name) is some(found) and found.has(file))
        == (name.bytes == terms.name_in(file.path)
          and any listed in listings { edit_terms.is_orphan(file, listed) })
    }
  }
}

pub fn RejectedEdits.new(listings: [List<File>]) -> RejectedEdits {
  claim result.listings == listings

  by_listing = listings.map(listed => EditIndex.new(exposures.group(listed)))
  orphans = by_listing.flat_map(index => index.loose.orphan_files())
  prove every file: File {
    orphans.has(file) == any listed in listings { edit_terms.is_orphan(file, listed) }
  }

  orphans_by_name = orphans.group_by(file => file.name())
  prove every file in orphans {
    orphans_by_name.get(file.name()) is some(found) and found.has(file)
  }

  prove every name, found in orphans_by_name {
    every file in found { orphans.has(file) and name.bytes == terms.name_in(file.path) }
  }

  RejectedEdits { listings: proof_only(listings), by_listing, orphans_by_name }
}

pub fn RejectedEdits.has_orphan_copy(self, file: File) -> Bool {
  claim if file.kind is :edit_file {
    result == any listed in @listings { edit_terms.has_orphan_copy(file, listed) }
  }

  @by_listing.any(index => index.has_orphan_copy(file))
}

pub fn RejectedEdits.has_named_orphan_copy(self, file: File) -> Bool {
  claim result == any listed in @listings { edit_terms.has_named_orphan_copy(file, listed) }

  @orphans_by_name.get(file.name()) is some(found) and found.any(other => is_copy(other, file))
}

pub fn RejectedEdits.has_copy_beside(self, home: File, file: File) -> Bool {
  claim result == edit_terms.any_has_copy_beside(home, file, @listings)

  @by_listing.any(index => index.has_copy_beside(home, file))
}
