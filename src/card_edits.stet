// Gathers what a card's own listing says about each of its edits.
import ./copies { Copies }
import ./edit_terms { could_be_of, is_edit_of, is_loose }
import ./exposures { Exposure, Grouping, Namesakes }
import ./files { File }
import ./terms

pub type EditFacts {
  pub readonly card: ProofOnly<List<File>>,
  pub readonly file: File,
  pub readonly exposure: Frozen<Exposure>?,  // A loose edit has none.
  pub readonly namesakes: List<File>,  // The images that it's named after.
  pub readonly subjects: List<File>,  // Those that it could be of: the raw files, if there are any.
  pub readonly across_zones: List<File>,  // Images with its name that only a zone parts from it.
  pub readonly void_previews: List<File>,  // Namesakes that have the checksum of no bytes.
  pub readonly has_twin: Bool,  // Whether another edit on the card has its bytes.
}
  claim @card.has(@file) and @file.kind is :edit_file
  claim if @exposure is some(exposure) { exposure.is_whole_in(@card) and exposure.edits.has(@file) }
  claim (@exposure is none) == is_loose(@file, @card)
  claim every image: File {
    @namesakes.has(image) == edit_terms.is_namesake(image, @file, @card)
  }
  claim every image: File { @subjects.has(image) == could_be_of(@file, image, @card) }
  claim every image: File {
    @across_zones.has(image) == (@card.has(image) and edit_terms.is_parted_by_zone(@file, image))
  }
  claim every image: File {
    @void_previews.has(image) == (@namesakes.has(image) and terms.is_void_preview(image, @card))
  }
  claim @has_twin == edit_terms.has_twin(@file, @card)

// An edit's card and the index of all the cards' edits share one copy of its facts.
pub type CardEdit = Frozen<EditFacts>

pub spec fn are_edits_of(edits: [CardEdit], card: [File]) -> Bool {
  opaque
  (every known in edits { known.card == card }) and every file in card {
    if file.kind is :edit_file {
      any known in edits { known.file == file }
    }
  }
}

pub fn edits_on(card: [File], grouping: Grouping) -> List<CardEdit> {
  proved require grouping.ties_edits_of(card), grouping.namesakes.listed == card
  claim are_edits_of(result, card)

  lookup = Lookup.new(card, grouping)
  tied = grouping.exposures.flat_map(exposure => lookup.edits_of(exposure))
  loose = grouping.loose_edits.map(file => lookup.card_edit(file, none))
  proof none_is_missed(card, grouping, tied, loose)
  tied + loose
}

// These are needed only while the facts are gathered.
type Lookup {
  card: ProofOnly<List<File>>,
  namesakes: read Namesakes,
  edits: Copies,
  void_previews: Set<File>,
}
  claim @namesakes.listed == @card
  claim every file: File {
    @edits.listed.has(file) == (@card.has(file) and file.kind is :edit_file)
  }
  claim every file: File {
    @void_previews.has(file) == terms.is_void_preview(file, @card)
  }

fn Lookup.new(card: [File], grouping: Grouping) -> Lookup {
  proved require grouping.ties_edits_of(card), grouping.namesakes.listed == card
  claim result.card == card

  previews = grouping.exposures.flat_map(exposure => exposure.previews)
  prove every file in previews {
    card.has(file) and terms.is_image(file) and not terms.is_original(file, card)
  }

  prove every file in card {
    if terms.is_image(file) and not terms.is_original(file, card) { previews.has(file) }
  }

  Lookup {
    card: proof_only(card),
    namesakes: grouping.namesakes,
    edits: Copies.new(card.filter(file => file.kind is :edit_file)),
    void_previews: Set.of(previews.filter(file => file.void_checksum is not none)),
  }
}

fn Lookup.edits_of(self, exposure: Exposure) -> List<CardEdit> {
  proved require exposure.is_whole_in(@card)
  claim every known in result { known.card == @card }
  claim every file in exposure.edits {
    any known in result { known.file == file }
  }

  if exposure.edits.is_empty() { return [] }
  shared_exposure = Frozen.of(exposure)
  exposure.edits.map(file => @card_edit(file, shared_exposure))
}

fn Lookup.card_edit(self, file: File, take exposure: Frozen<Exposure>?) -> CardEdit {
  proved require if exposure is some(own) {
    own.is_whole_in(@card) and own.edits.has(file)
  } else {
    is_loose(file, @card)
  }

  claim result.card == @card and result.file == file

  namesakes = @namesakes.of(file)
  Frozen.of(EditFacts {
    card: @card,
    file,
    exposure,
    subjects: @namesakes.subjects_of(file),
    across_zones: @namesakes.across_zones(file),
    void_previews: namesakes.filter(image => @void_previews.has(image)),
    has_twin: @edits.has_twin(file),
    namesakes,
  })
}

// Whether two edits, which may be on different cards, are known to be of the same image. A loose
// edit belongs to no image, and empty files are all alike.
pub fn EditFacts.shares_an_image_with(self, other: EditFacts) -> Bool {
  claim result == edit_terms.are_of_one_image(@file, @card, other.file, other.card)

  proof sees_own_images(self)
  proof sees_own_images(other)
  @exposure is not none
    and other.exposure is not none
    and @subjects.any(
      image => image.size > 0 and other.subjects.any(twin => files.is_copy(twin, image))
    )
}

proof fn sees_own_images(known: EditFacts) {
  claim every image in known.subjects { known.card.has(image) }
  claim every image: File {
    is_edit_of(known.file, image, known.card)
      == (known.exposure is not none and known.subjects.has(image))
  }
}

proof fn none_is_missed(card: [File], grouping: Grouping, tied: [CardEdit], loose: [CardEdit]) {
  require grouping.ties_edits_of(card)
  require (every known in tied { known.card == card }), every known in loose { known.card == card }
  require every exposure in grouping.exposures {
    every file in exposure.edits {
      any known in tied { known.file == file }
    }
  }

  require every file in grouping.loose_edits {
    any known in loose { known.file == file }
  }

  claim are_edits_of(tied + loose, card)

  prove every file in card {
    if file.kind is :edit_file {
      any known in tied + loose { known.file == file }
    }
  } by {
    exposures.holds_edit(grouping, file, card)
    prove grouping.loose_edits.has(file)
      or any exposure in grouping.exposures { exposure.edits.has(file) }
  }
}
