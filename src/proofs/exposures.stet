// Why the grouping is right.
part of exposures

spec fn are_all_of(owner: Identity, members: [File], listed: [File]) -> Bool {
  (every file in members {
    listed.has(file) and is_image(file) and identity(file) == owner
  })
    and every file in listed {
      if is_image(file) and identity(file) == owner { members.has(file) }
    }
}

spec fn Exposure.is_made_of(self, members: [File]) -> Bool {
  has_raw = any file in members { file.kind is :raw and file.size > 0 }
  (every file in @originals {
    members.has(file) and not (has_raw and file.kind is :picture)
  })
    and (every file in members { (has_raw and file.kind is :picture) or @originals.has(file) })
    and (every file in @previews { members.has(file) and not @originals.has(file) })
    and every file in members { @has(file) }
}

spec fn Exposure.is_for(
  self,
  owner: Identity,
  listed: [File],
  edits: Map<Identity?, List<File>>,
) -> Bool {
  opaque
  (every file: File {
    @has(file) == (listed.has(file) and is_image(file) and identity(file) == owner)
  })
    and (every file: File {
      @originals.has(file) == (@has(file) and terms.is_original(file, listed))
    })
    and (every file in @previews { not @originals.has(file) })
    and @edits == (edits.get(owner) else [])
}

proof fn grouped_rightly(
  owner: Identity,
  members: [File],
  listed: [File],
  edits: Map<Identity?, List<File>>,
  exposure: Exposure,
) {
  require are_all_of(owner, members, listed), exposure.is_made_of(members)
  require exposure.edits == (edits.get(owner) else [])
  claim exposure.is_for(owner, listed, edits)
}

// Whether `owner` is the one exposure that the edit could be of, or is none if there's no such one.
spec fn is_owner(owner: Identity?, file: File, listed: [File]) -> Bool {
  opaque
  (every image in listed {
    if is_image(image) {
      lies_beside(file, image, listed) == (owner == identity(image))
    }
  }) and (owner is none) == is_loose(file, listed)
}

spec fn are_by_owner(edits: Map<Identity?, List<File>>, listed: [File]) -> Bool {
  opaque
  (every owner, found in edits {
    every file in found {
      listed.has(file) and file.kind is :edit_file and is_owner(owner, file, listed)
    }
  })
    and every file in listed {
      if file.kind is :edit_file {
        any _, found in edits { found.has(file) }
      }
    }
}

proof fn is_whole(
  listed: [File],
  edits: Map<Identity?, List<File>>,
  exposure: Exposure,
  first: File,
) {
  require are_by_owner(edits, listed), listed.has(first), is_image(first)
  require exposure.is_for(identity(first), listed, edits)
  claim exposure.is_whole_in(listed)
  claim exposure.has_only_originals_of(listed) and exposure.merges_nothing()
}

proof fn tied_rightly(listed: [File], edits: Map<Identity?, List<File>>, grouping: Grouping) {
  require are_by_owner(edits, listed), grouping.loose_edits == (edits.get(none) else [])
  require every file in listed {
    if is_image(file) {
      any exposure in grouping.exposures { exposure.is_for(identity(file), listed, edits) }
    }
  }

  require every exposure in grouping.exposures {
    any file in listed {
      is_image(file) and exposure.is_for(identity(file), listed, edits)
    }
  }

  claim grouping.ties_edits_of(listed)
  claim every exposure in grouping.exposures {
    exposure.has_only_originals_of(listed) and exposure.merges_nothing()
  }

  claim every file in listed {
    if terms.is_original(file, listed) {
      any exposure in grouping.exposures { exposure.originals.has(file) }
    }
  }

  prove every exposure in grouping.exposures {
    exposure.is_whole_in(listed)
      and exposure.has_only_originals_of(listed)
      and exposure.merges_nothing()
  } by {
    if listed.first_where(file => is_image(file) and exposure.is_for(identity(file), listed, edits))
        is some(first) {
      is_whole(listed, edits, exposure, first)
    }
  }

  prove every file: File { grouping.loose_edits.has(file) == is_loose(file, listed) }
}

spec fn has_name(image: File, name: Text) -> Bool {
  name == image.base or name.bytes == terms.plain_path(image.path)
}

spec fn are_namesakes(found: [File], name: Text, listed: [File]) -> Bool {
  (every image in found {
    listed.has(image) and is_image(image) and has_name(image, name)
  })
    and every image in listed {
      if is_image(image) and has_name(image, name) { found.has(image) }
    }
}

spec fn are_by_name(by_name: Map<Text, List<File>>, listed: [File]) -> Bool {
  opaque
  every file in listed {
    if file.kind is :edit_file {
      by_name.get(file.base) is some(found) and are_namesakes(found, file.base, listed)
    }
  }
}

pub proof fn holds_edit(grouping: Grouping, file: File, listed: [File]) {
  require grouping.ties_edits_of(listed)
  claim every image in listed {
    if lies_beside(file, image, listed) {
      any exposure in grouping.exposures { exposure.has(image) and exposure.edits.has(file) }
    }
  }
}

pub proof fn knows_images(exposure: Exposure, edit_file: File, listed: [File]) {
  require exposure.is_whole_in(listed), exposure.edits.has(edit_file)
  claim listed.has(edit_file) and edit_file.kind is :edit_file and not is_loose(edit_file, listed)
  claim every image: File {
    exposure.originals.has(image)
      == (lies_beside(edit_file, image, listed) and terms.is_original(image, listed))
  }

  claim every image: File {
    if lies_beside(edit_file, image, listed) { listed.has(image) }
  }

  prove every image: File { exposure.has(image) == lies_beside(edit_file, image, listed) }
}
