// Groups the files of one listing into exposures.
part proofs/exposures

import ./capture { Capture }
import ./edit_terms { could_be_of, is_loose, lies_beside }
import ./files { File }
import ./terms

pub data Exposure { originals: List<File>, previews: List<File>, edits: List<File> }

// A loose edit is one that can't be tied to just one exposure.
pub data Grouping { exposures: List<Exposure>, loose_edits: List<File>, namesakes: Namesakes }

// The images that each of a listing's edits is named after, as either IMG_1.xmp or IMG_1.CR3.xmp.
pub type Namesakes { pub readonly listed: ProofOnly<List<File>>, by_name: Map<Text, List<File>> }
  claim are_by_name(@by_name, @listed)

// A file with no capture details has only its name to offer, so it stays alone.
type Identity = captured(Text, Capture) | alone(File)

pub fn group(listed: [File]) -> Grouping {
  // The exposures hold every original in the listing, and call nothing else an original.
  claim result.has_originals_of(listed)

  // Neither a name nor a time is enough to put two files in one exposure.
  claim every exposure in result.exposures { exposure.merges_nothing() }

  // Each image is in an exposure, with just the edits that lie beside it. The rest are loose.
  claim result.ties_edits_of(listed) and result.namesakes.listed == listed

  namesakes = Namesakes.new(listed)
  edits = edits_by_owner(listed, namesakes)
  exposures = exposures_of(listed, edits)
  grouping = Grouping { exposures, loose_edits: edits.get(none) else [], namesakes }
  proof tied_rightly(listed, edits, grouping)
  grouping
}

fn exposures_of(listed: [File], edits: Map<Identity?, List<File>>) -> List<Exposure> {
  claim every file in listed {
    if is_image(file) {
      any exposure in result { exposure.is_for(identity(file), listed, edits) }
    }
  }

  claim every exposure in result {
    any file in listed {
      is_image(file) and exposure.is_for(identity(file), listed, edits)
    }
  }

  groups = listed.filter(file => is_image(file)).group_by(file => identity(file))
  prove every owner, members in groups { are_all_of(owner, members, listed) }
  prove every owner, members in groups {
    members.size > 0
      and listed.has(members[0])
      and is_image(members[0])
      and identity(members[0]) == owner
  }

  var exposures = List<Exposure>()
  for owner, members in groups {
    invariant every file in listed {
      if is_image(file) and not _rest.has(identity(file)) {
        any exposure in exposures { exposure.is_for(identity(file), listed, edits) }
      }
    }

    invariant every exposure in exposures {
      any file in listed {
        is_image(file) and exposure.is_for(identity(file), listed, edits)
      }
    }

    exposure = new_exposure(members, edits.get(owner) else [])
    proof grouped_rightly(owner, members, listed, edits, exposure)
    exposures.push(exposure)
  }

  exposures
}

pub spec fn Grouping.has_originals_of(self, listed: [File]) -> Bool {
  opaque
  (every exposure in @exposures { exposure.has_only_originals_of(listed) })
    and every file in listed {
      if terms.is_original(file, listed) {
        any exposure in @exposures { exposure.originals.has(file) }
      }
    }
}

pub spec fn Grouping.ties_edits_of(self, listed: [File]) -> Bool {
  opaque
  (every image in listed {
    if terms.is_image(image) {
      any exposure in @exposures { exposure.has(image) }
    }
  })
    and (every exposure in @exposures { exposure.is_whole_in(listed) })
    and every file: File { @loose_edits.has(file) == is_loose(file, listed) }
}

pub spec fn Exposure.has(self, image: File) -> Bool {
  @originals.has(image) or @previews.has(image)
}

// Whether it's one of the listing's exposures, with all of its images and edits and nothing else.
pub spec fn Exposure.is_whole_in(self, listed: [File]) -> Bool {
  opaque
  (any image in listed { @has(image) })
    and (every file: File {
      @originals.has(file) == (@has(file) and terms.is_original(file, listed))
    })
    and (every file in @previews { not @originals.has(file) })
    and every image: File {
      if @has(image) {
        listed.has(image)
          and terms.is_image(image)
          and (every other in listed {
            @has(other) == (terms.is_image(other) and terms.are_together(other, image))
          })
          and every file: File { @edits.has(file) == lies_beside(file, image, listed) }
      }
    }
}

spec fn Exposure.has_only_originals_of(self, listed: [File]) -> Bool {
  every file in @originals { listed.has(file) and terms.is_original(file, listed) }
}

spec fn Exposure.merges_nothing(self) -> Bool {
  every a in @originals + @previews {
    every b in @originals + @previews { a == b or terms.are_one_exposure(a, b) }
  }
}

fn is_image(file: File) -> Bool { file.kind is :raw | :picture | :other }

fn identity(file: File) -> Identity {
  if file.capture is some(details) { :captured(file.base, details) } else { :alone(file) }
}

fn new_exposure(members: [File], edits: [File]) -> Exposure {
  claim result.is_made_of(members) and result.edits == edits

  // If the camera failed to write the raw file, the picture is all that there is.
  has_raw = members.any(file => file.kind is :raw and file.size > 0)
  Exposure {
    originals: members.filter(file => not (has_raw and file.kind is :picture)),
    previews: members.filter(file => has_raw and file.kind is :picture),
    edits: copy edits,
  }
}

fn edits_by_owner(listed: [File], namesakes: Namesakes) -> Map<Identity?, List<File>> {
  proved require namesakes.listed == listed
  claim are_by_owner(result, listed)

  edits = listed.filter(file => file.kind is :edit_file)
  by_owner = edits.group_by(file => namesakes.owner_of(file))
  prove every file in edits {
    by_owner.get(namesakes.owner_of(file)) is some(found) and found.has(file)
  }

  by_owner
}

pub fn Namesakes.new(listed: [File]) -> Namesakes {
  claim result.listed == listed

  edits = listed.filter(file => file.kind is :edit_file)
  var by_name = Map.of(edits, file => (file.base, List<File>()))
  for index, image in listed {
    invariant every file in edits { by_name.has(file.base) }
    invariant every name, found in by_name { are_namesakes(found, name, listed[..index]) }

    if not is_image(image) { continue }
    if edit by_name.get(image.base) is some(found) { found.push(image) }
    if edit by_name.get(files.normalized(image.path)) is some(found) { found.push(image) }
  }

  Namesakes { listed: proof_only(listed), by_name }
}

pub spec fn Namesakes.has_edit(self, file: File) -> Bool {
  @listed.has(file) and file.kind is :edit_file
}

pub fn Namesakes.of(self, edit_file: File) -> List<File> {
  claim if @has_edit(edit_file) {
    every image: File {
      result.has(image) == edit_terms.is_namesake(image, edit_file, @listed)
    }
  }

  @by_name[edit_file.base].filter(image => files.likeness(image, edit_file) != :different)
}

// Returns the images that have the edit's name, and that only a zone parts from it.
pub fn Namesakes.across_zones(self, edit_file: File) -> List<File> {
  claim if @has_edit(edit_file) {
    every image: File {
      result.has(image) == (@listed.has(image) and edit_terms.is_parted_by_zone(edit_file, image))
    }
  }

  details = edit_file.capture else return []
  @by_name[edit_file.base].filter(image => {
    image.capture is some(other) and details.is_parted_by_zone(other)
  })
}

// Returns the images that an edit could be of, even if it's loose.
pub fn Namesakes.subjects_of(self, edit_file: File) -> List<File> {
  claim if @has_edit(edit_file) {
    every image: File { result.has(image) == could_be_of(edit_file, image, @listed) }
  }

  images = @of(edit_file)
  raws = images.filter(image => image.kind is :raw)
  if raws.is_empty() { images } else { raws }
}

fn Namesakes.owner_of(self, edit_file: File) -> Identity? {
  claim if @has_edit(edit_file) { is_owner(result, edit_file, @listed) }

  subjects = @subjects_of(edit_file)
  owner = identity(try subjects.first())
  if subjects.all(image => identity(image) == owner) { owner } else { none }
}
