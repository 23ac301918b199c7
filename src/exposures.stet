// Groups the files of one listing into exposures.
part proofs/exposures

import ./capture { Capture }
import ./edit_terms { could_be_of, is_loose, is_named_after, lies_beside }
import ./files { File }
import ./terms

pub data Exposure { originals: List<File>, previews: List<File>, edits: List<File> }

// A loose edit is one that can't be tied to just one exposure.
pub data Grouping { exposures: List<Exposure>, loose_edits: List<File> }

// A file with no capture details has only its name to offer, so it stays alone.
type Identity = captured(Text, Capture) | alone(File)

pub fn group(listed: [File]) -> Grouping {
  // The exposures hold every original in the listing, and call nothing else an original.
  claim result.has_originals_of(listed)

  // Neither a name nor a time is enough to put two files in one exposure.
  claim every exposure in result.exposures { exposure.merges_nothing() }

  // Each image is in an exposure, with just the edits that lie beside it. The rest are loose.
  claim result.ties_edits_of(listed)

  edits = edits_by_owner(listed)
  exposures = exposures_of(listed, edits)
  grouping = Grouping { exposures, loose_edits: edits.get(none) else [] }
  proof tied_rightly(listed, edits, grouping)
  grouping
}

fn exposures_of(listed: [File], edits: Map<Identity?, List<File>>) -> List<Exposure> {
  claim every file in listed {
    if is_image(file) {
      any exposure in result { exposure.is_for(identity(file), listed, edits) }
    }
  }

  claim every exposure in result {
    any file in listed {
      is_image(file) and exposure.is_for(identity(file), listed, edits)
    }
  }

  groups = listed.filter(file => is_image(file)).group_by(file => identity(file))
  prove every owner, members in groups { are_all_of(owner, members, listed) }
  prove every owner, members in groups {
    members.size > 0
      and listed.has(members[0])
      and is_image(members[0])
      and identity(members[0]) == owner
  }

  var exposures = List<Exposure>()
  for owner, members in groups {
    invariant every file in listed {
      if is_image(file) and not _rest.has(identity(file)) {
        any exposure in exposures { exposure.is_for(identity(file), listed, edits) }
      }
    }

    invariant every exposure in exposures {
      any file in listed {
        is_image(file) and exposure.is_for(identity(file), listed, edits)
      }
    }

    exposure = new_exposure(members, edits.get(owner) else [])
    proof grouped_rightly(owner, members, listed, edits, exposure)
    exposures.push(exposure)
  }

  exposures
}

pub spec fn Grouping.has_originals_of(self, listed: [File]) -> Bool {
  opaque
  (every exposure in @exposures { exposure.has_only_originals_of(listed) })
    and every file in listed {
      if terms.is_original(file, listed) {
        any exposure in @exposures { exposure.originals.has(file) }
      }
    }
}

pub spec fn Grouping.ties_edits_of(self, listed: [File]) -> Bool {
  opaque
  (every image in listed {
    if edit_terms.is_image(image) {
      any exposure in @exposures { exposure.has(image) }
    }
  })
    and (every exposure in @exposures { exposure.is_whole_in(listed) })
    and every file: File { @loose_edits.has(file) == is_loose(file, listed) }
}

pub spec fn Exposure.has(self, image: File) -> Bool {
  @originals.has(image) or @previews.has(image)
}

// Whether it's one of the listing's exposures, with all of its images and edits and nothing else.
pub spec fn Exposure.is_whole_in(self, listed: [File]) -> Bool {
  opaque
  (any image in listed { @has(image) })
    and (every file: File {
      @originals.has(file) == (@has(file) and terms.is_original(file, listed))
    })
    and every image: File {
      if @has(image) {
        listed.has(image)
          and edit_terms.is_image(image)
          and (every other in listed {
            @has(other) == (edit_terms.is_image(other) and edit_terms.are_together(other, image))
          })
          and every file: File { @edits.has(file) == lies_beside(file, image, listed) }
      }
    }
}

// Returns the images that one of this exposure's edits is an edit of.
pub fn Exposure.subjects_of(self, edit_file: File) -> List<File> {
  claim every image: File { result.has(image) == @is_subject(image, edit_file) }

  namesakes = (@originals + @previews).filter(
    image => edit_file.base == image.base or edit_file.base == files.normalized(image.path)
  )
  subjects_among(namesakes, edit_file)
}

pub spec fn Exposure.is_subject(self, image: File, edit_file: File) -> Bool {
  opaque
  @has(image)
    and is_named_after(edit_file, image)
    and (image.kind is :raw or not any raw in @originals + @previews {
      raw.kind is :raw and is_named_after(edit_file, raw)
    })
}

spec fn Exposure.has_only_originals_of(self, listed: [File]) -> Bool {
  every file in @originals { listed.has(file) and terms.is_original(file, listed) }
}

spec fn Exposure.merges_nothing(self) -> Bool {
  every a in @originals + @previews {
    every b in @originals + @previews { a == b or terms.are_one_exposure(a, b) }
  }
}

fn is_image(file: File) -> Bool { file.kind is :raw | :picture | :other }

fn identity(file: File) -> Identity {
  if file.capture is some(details) { :captured(file.base, details) } else { :alone(file) }
}

fn new_exposure(members: [File], edits: [File]) -> Exposure {
  claim result.is_made_of(members) and result.edits == edits

  // If the camera failed to write the raw file, the picture is all that there is.
  has_raw = members.any(file => file.kind is :raw and file.size > 0)
  Exposure {
    originals: members.filter(file => not (has_raw and file.kind is :picture)),
    previews: members.filter(file => has_raw and file.kind is :picture),
    edits: copy edits,
  }
}

// An editing file is named after its image, as either IMG_1.xmp or IMG_1.CR3.xmp.
fn edits_by_owner(listed: [File]) -> Map<Identity?, List<File>> {
  claim are_by_owner(result, listed)

  edits = listed.filter(file => file.kind is :edit_file)
  namesakes = namesakes_of(edits, listed)
  by_owner = edits.group_by(file => owner_among(namesakes[file.base], file))
  prove every file in edits {
    by_owner.get(owner_among(namesakes[file.base], file)) is some(found) and found.has(file)
  }

  by_owner
}

fn namesakes_of(edits: [File], listed: [File]) -> Map<Text, List<File>> {
  claim every file in edits {
    result.get(file.base) is some(found) and are_namesakes(found, file.base, listed)
  }

  var namesakes = Map.of(edits, file => (file.base, List<File>()))
  for index, image in listed {
    invariant every file in edits { namesakes.has(file.base) }
    invariant every name, found in namesakes { are_namesakes(found, name, listed[..index]) }

    if not is_image(image) { continue }
    if edit namesakes.get(image.base) is some(found) { found.push(image) }
    if edit namesakes.get(files.normalized(image.path)) is some(found) { found.push(image) }
  }

  namesakes
}

fn owner_among(namesakes: [File], edit_file: File) -> Identity? {
  claim every listed: List<File> {
    if listed.has(edit_file)
        and edit_file.kind is :edit_file
        and are_namesakes(namesakes, edit_file.base, listed) {
      is_owner(result, edit_file, listed)
    }
  }

  subjects = subjects_among(namesakes, edit_file)
  prove every listed: List<File> {
    if are_namesakes(namesakes, edit_file.base, listed) {
      every image: File { subjects.has(image) == could_be_of(edit_file, image, listed) }
    }
  }

  owner = identity(try subjects.first())
  if subjects.all(image => identity(image) == owner) { owner } else { none }
}

fn subjects_among(namesakes: [File], edit_file: File) -> List<File> {
  claim every image: File {
    result.has(image)
      == (namesakes.has(image)
        and not edit_terms.are_other_frames(edit_file, image)
        and (image.kind is :raw or not any raw in namesakes {
          raw.kind is :raw and not edit_terms.are_other_frames(edit_file, raw)
        }))
  }

  possible = namesakes.filter(image => files.likeness(image, edit_file) != :different)
  raws = possible.filter(image => image.kind is :raw)
  if raws.is_empty() { possible } else { raws }
}
