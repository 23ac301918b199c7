// Finds copies of an edit in one listing, of the backup or of rejects. Two photos can have edits
// with the same bytes, so they're looked up by the image that they lie beside.
import ./edit_terms { lies_beside }
import ./exposures { Exposure, Grouping }
import ./files { File, is_copy }
import ./loose_edits { LooseEdits }

pub type EditIndex {
  pub readonly listed: ProofOnly<List<File>>,
  pub readonly loose: LooseEdits,
  by_image: Map<File, Frozen<Exposure>>,
}
  claim is_index_of(@listed, @by_image) and @loose.listed == @listed

spec fn is_index_of(listed: [File], by_image: Map<File, Frozen<Exposure>>) -> Bool {
  opaque
  (every image, exposure in by_image { exposure.is_whole_in(listed) and exposure.has(image) })
    and (every image in listed {
      every file in listed {
        if lies_beside(file, image, listed) { by_image.has(image) }
      }
    })
}

pub fn EditIndex.new(grouping: Grouping) -> EditIndex {
  spec listed = grouping.namesakes.listed

  proved require grouping.ties_edits_of(listed)
  claim result.listed == listed

  var by_image = Map<File, Frozen<Exposure>>()
  for index, exposure in grouping.exposures {
    invariant every done in grouping.exposures[..index] {
      done.edits.is_empty() or every image in done.originals + done.previews { by_image.has(image) }
    }

    if exposure.edits.is_empty() { continue }
    shared_exposure = Frozen.of(exposure)
    for image in exposure.originals + exposure.previews { by_image[image] = shared_exposure }
  }

  prove every file in listed {
    every image in listed {
      if lies_beside(file, image, listed) { by_image.has(image) }
    }
  } by {
    exposures.holds_edit(grouping, file, listed)
  }

  loose = LooseEdits.new(grouping.loose_edits, grouping.namesakes)
  EditIndex { listed: proof_only(listed), loose, by_image }
}

pub fn EditIndex.has_orphan_copy(self, file: File) -> Bool {
  claim if file.kind is :edit_file { result == edit_terms.has_orphan_copy(file, @listed) }

  @loose.has_orphan_copy(file)
}

// An exact copy has all of the work, so any edit of the home's exposure will do, and so will one
// that the home shares with another exposure.
pub fn EditIndex.has_copy_beside(self, home: File, file: File) -> Bool {
  claim result == edit_terms.has_copy_beside(home, file, @listed)

  @edits_of_exposure(home).any(other => is_copy(other, file))
    or @loose.shared_by(home).any(other => is_copy(other, file))
}

// Returns the edits that are tied to the image's exposure, whichever of its images they belong to.
pub fn EditIndex.edits_of_exposure(self, image: File) -> List<File> {
  claim every file: File { result.has(file) == lies_beside(file, image, @listed) }

  @by_image.get(image)?.edits else []
}
