// Knows which images the edits on all of the cards are of. File numbers repeat, so one photo's edit
// can overwrite another's in the backup, and only its bytes give it away.
import ./edit_terms { is_edit_of }
import ./exposures { Namesakes }
import ./files { File }
import ./terms

// A loose edit has no images.
data CardEdit { file: File, images: List<File> }

spec fn CardEdit.is_on(self, card: [File]) -> Bool {
  opaque
  card.has(@file)
    and @file.kind is :edit_file
    and every image: File { @images.has(image) == is_edit_of(@file, image, card) }
}

pub type CardEdits {
  pub readonly cards: ProofOnly<List<List<File>>>,
  by_checksum: Map<Text?, List<CardEdit>>,
}
  claim every checksum, found in @by_checksum {
    every known in found {
      known.file.checksum == checksum and any card in @cards { known.is_on(card) }
    }
  }
  claim every card in @cards {
    every file in card {
      if file.kind is :edit_file {
        @by_checksum.get(file.checksum) is some(found)
          and any known in found { known.file == file and known.is_on(card) }
      }
    }
  }

pub fn CardEdits.new(cards: [List<File>]) -> CardEdits {
  claim result.cards == cards

  all = cards.flat_map(card => edits_on(card))
  CardEdits { cards: proof_only(cards), by_checksum: all.group_by(known => known.file.checksum) }
}

// Two cards can have the same paths, so each card's edits are tied to its own images.
fn edits_on(card: [File]) -> List<CardEdit> {
  claim every known in result { known.is_on(card) }
  claim every file in card {
    if file.kind is :edit_file {
      any known in result { known.file == file }
    }
  }

  namesakes = Namesakes.new(card)
  card
    .filter(file => file.kind is :edit_file)
    .map(file => CardEdit { file, images: namesakes.images_of(file) })
}

// Whether `later`, in the backup, is another photo's edit, and so no later version of `file`.
// `namesakes` are those of the card that `file` is on.
pub fn CardEdits.is_anothers(self, later: File, file: File, namesakes: Namesakes) -> Bool {
  proved require namesakes.has_edit(file)
  claim result == edit_terms.is_anothers(later, file, namesakes.listed, @cards)

  if not files.is_later(later, file) or files.is_copy(later, file) { return false }
  found = @by_checksum.get(later.checksum) else return false
  own = CardEdit { file, images: namesakes.images_of(file) }
  prove every other in found {
    every card in @cards {
      if other.is_on(card) {
        own.has_image_of(other)
          == edit_terms.are_of_one_image(file, namesakes.listed, other.file, card)
      }
    }
  } by {
    sees_images(own, namesakes.listed, other, card)
  }

  later.checksum is not none
    and found.any(other => other.file.size == later.size and not own.shares_an_image_with(other))
}

// Empty files are all alike, so two of them aren't known to be the same image.
fn CardEdit.shares_an_image_with(self, other: CardEdit) -> Bool {
  claim result == @has_image_of(other)

  @images.any(image => image.size > 0 and other.images.any(twin => files.is_copy(twin, image)))
}

spec fn CardEdit.has_image_of(self, other: CardEdit) -> Bool {
  opaque
  any image in @images {
    image.size > 0 and any twin in other.images { terms.is_copy(twin, image) }
  }
}

proof fn sees_images(own: CardEdit, card: [File], other: CardEdit, other_card: [File]) {
  require own.is_on(card)
  claim if other.is_on(other_card) {
    own.has_image_of(other) == edit_terms.are_of_one_image(own.file, card, other.file, other_card)
  }

  prove every image in own.images { card.has(image) }
  prove if other.is_on(other_card) {
    every twin in other.images { other_card.has(twin) }
  }
}
