// Groups the files of one listing into exposures.
import ./capture { Capture }
import ./files { File }
import ./terms

pub data Exposure { originals: List<File>, previews: List<File>, edits: List<File> }

// A loose edit is one that can't be tied to just one exposure.
pub data Grouping { exposures: List<Exposure>, loose_edits: List<File> }

// A file with no capture details has only its name to offer, so it stays alone.
type Identity = captured(Text, Capture) | alone(File)

pub fn group(listed: [File]) -> Grouping {
  // The exposures hold every original in the listing, and call nothing else an original.
  claim every file in listed {
    if terms.is_original(file, listed) {
      any exposure in result.exposures { exposure.originals.has(file) }
    }
  }

  claim every exposure in result.exposures { exposure.has_only_originals_of(listed) }

  // Neither a name nor a time is enough to put two files in one exposure.
  claim every exposure in result.exposures { exposure.merges_nothing() }

  images = listed.filter(file => is_image(file))
  edits = edits_by_owner(listed.filter(file => file.kind is :edit_file), images)
  groups = images.group_by(file => identity(file))
  prove every owner, members in groups { are_all_of(owner, members, listed) }
  var exposures = List<Exposure>()
  for owner, members in groups {
    invariant every file in listed {
      if terms.is_original(file, listed) and not _rest.has(identity(file)) {
        any exposure in exposures { exposure.originals.has(file) }
      }
    }

    exposure = new_exposure(members, edits.get(owner) else [])
    proof grouped_rightly(owner, members, listed, exposure)
    exposures.push(exposure)
  }

  Grouping { exposures, loose_edits: edits.get(none) else [] }
}

// Returns the images that one of this exposure's edits is an edit of.
pub fn Exposure.subjects_of(self, edit_file: File) -> List<File> {
  subjects_among(
    (@originals + @previews).filter(image => names_of(image).has(edit_file.base)),
    edit_file,
  )
}

spec fn Exposure.has_only_originals_of(self, listed: [File]) -> Bool {
  every file in @originals { listed.has(file) and terms.is_original(file, listed) }
}

spec fn Exposure.merges_nothing(self) -> Bool {
  every a in @originals + @previews {
    every b in @originals + @previews { a == b or terms.are_one_exposure(a, b) }
  }
}

spec fn are_all_of(owner: Identity, members: [File], listed: [File]) -> Bool {
  (every file in members {
    listed.has(file) and is_image(file) and identity(file) == owner
  })
    and every file in listed {
      if is_image(file) and identity(file) == owner { members.has(file) }
    }
}

spec fn Exposure.is_made_of(self, members: [File]) -> Bool {
  has_raw = any file in members { file.kind is :raw and file.size > 0 }
  (every file in @originals {
    members.has(file) and not (has_raw and file.kind is :picture)
  })
    and (every file in members { (has_raw and file.kind is :picture) or @originals.has(file) })
    and every file in @previews { members.has(file) }
}

proof fn grouped_rightly(owner: Identity, members: [File], listed: [File], exposure: Exposure) {
  require are_all_of(owner, members, listed), exposure.is_made_of(members)
  claim exposure.has_only_originals_of(listed)
  claim exposure.merges_nothing()
  claim every file in listed {
    if terms.is_original(file, listed) and identity(file) == owner { exposure.originals.has(file) }
  }
}

fn is_image(file: File) -> Bool { file.kind is :raw | :picture | :other }

fn identity(file: File) -> Identity {
  if file.capture is some(details) { :captured(file.base, details) } else { :alone(file) }
}

fn new_exposure(members: [File], edits: [File]) -> Exposure {
  claim result.is_made_of(members)

  // If the camera failed to write the raw file, the picture is all that there is.
  has_raw = members.any(file => file.kind is :raw and file.size > 0)
  Exposure {
    originals: members.filter(file => not (has_raw and file.kind is :picture)),
    previews: members.filter(file => has_raw and file.kind is :picture),
    edits: copy edits,
  }
}

// An editing file is named after its image, as either IMG_1.xmp or IMG_1.CR3.xmp.
fn names_of(image: File) -> [Text; 2] { [image.base, files.normalized(image.path)] }

fn edits_by_owner(edits: [File], images: [File]) -> Map<Identity?, List<File>> {
  var namesakes = Map.of(edits, file => (file.base, List<File>()))
  for image in images {
    for name in names_of(image) {
      if edit namesakes.get(name) is some(found) { found.push(image) }
    }
  }

  edits.group_by(file => owner_among(namesakes[file.base], file))
}

fn owner_among(namesakes: [File], edit_file: File) -> Identity? {
  owners = subjects_among(namesakes, edit_file).map(image => identity(image))
  first = try owners.first()
  if owners.all(owner => owner == first) { first } else { none }
}

fn subjects_among(namesakes: [File], edit_file: File) -> List<File> {
  possible = namesakes.filter(image => files.likeness(image, edit_file) != :different)
  raws = possible.filter(image => image.kind is :raw)
  if raws.is_empty() { possible } else { raws }
}
