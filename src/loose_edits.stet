// Looks up the editing files that a listing doesn't tie to one exposure.
import ./copies { Copies }
import ./edit_terms { is_loose, is_orphan, is_shared_by }
import ./exposures { Namesakes }
import ./files { File }

// An image, and an edit that it shares with an image of another exposure.
data Share { image: File, edit_file: File }

pub type LooseEdits {
  pub readonly listed: ProofOnly<List<File>>,
  orphans: Copies,
  by_image: Map<File, List<Share>>,
}
  claim are_orphans(@orphans.listed, @listed) and are_shares(@by_image, @listed)

spec fn are_orphans(orphans: [File], listed: [File]) -> Bool {
  opaque
  every file: File { orphans.has(file) == is_orphan(file, listed) }
}

spec fn are_shares(by_image: Map<File, List<Share>>, listed: [File]) -> Bool {
  opaque
  every image: File {
    every file: File {
      is_shared_by(file, image, listed)
        == (by_image.get(image) is some(shares) and any share in shares { share.edit_file == file })
    }
  }
}

pub fn LooseEdits.new(loose: [File], namesakes: Namesakes) -> LooseEdits {
  proved require every file: File { loose.has(file) == is_loose(file, namesakes.listed) }
  claim result.listed == namesakes.listed

  shares =
    loose.flat_map(edit_file => namesakes.of(edit_file).map(image => Share { image, edit_file }))
  prove every share in shares { is_shared_by(share.edit_file, share.image, namesakes.listed) }
  prove every edit_file in loose {
    every image in namesakes.of(edit_file) { shares.has(Share { image, edit_file }) }
  }

  by_image = shares.group_by(share => share.image)
  prove every image, found in by_image {
    every share in found { shares.has(share) and share.image == image }
  }

  prove every share in shares {
    by_image.get(share.image) is some(found) and found.has(share)
  }

  prove every image: File {
    every edit_file: File {
      if is_shared_by(edit_file, image, namesakes.listed) { shares.has(Share { image, edit_file }) }
    }
  }

  prove are_shares(by_image, namesakes.listed)

  orphans = loose.filter(file => has_no_namesake(file, namesakes))
  LooseEdits { listed: proof_only(namesakes.listed), orphans: Copies.new(orphans), by_image }
}

fn has_no_namesake(file: File, namesakes: Namesakes) -> Bool {
  claim if is_loose(file, namesakes.listed) { result == is_orphan(file, namesakes.listed) }

  namesakes.of(file).first() is none
}

pub fn LooseEdits.has_orphan_copy(self, file: File) -> Bool {
  claim if file.kind is :edit_file { result == edit_terms.has_orphan_copy(file, @listed) }

  @orphans.has(file)
}

pub fn LooseEdits.orphan_files(self) -> List<File> {
  claim every file: File { result.has(file) == is_orphan(file, @listed) }

  @orphans.listed
}

pub fn LooseEdits.shared_by(self, image: File) -> List<File> {
  claim every file: File { result.has(file) == is_shared_by(file, image, @listed) }

  shares = @by_image.get(image) else return []
  shares.map(share => share.edit_file)
}
