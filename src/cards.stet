// The cards of a run, each sorted once into its exposures and its edits.
import ./card_edits { CardEdit }
import ./edit_terms
import ./exposures { Exposure }
import ./files { File }
import ./sony
import ./terms

// `listed` are the files that the card is judged by, which leave out Sony's housekeeping.
pub type Card {
  pub readonly listed: List<File>,
  pub readonly exposures: List<Exposure>,
  pub readonly edits: List<CardEdit>,
}
  claim every exposure in @exposures { exposure.is_whole_in(@listed) }
  claim every image in @listed {
    if terms.is_image(image) {
      any exposure in @exposures { exposure.has(image) }
    }
  }
  claim card_edits.are_edits_of(@edits, @listed)

fn Card.new(all_files: [File]) -> Card {
  claim result.listed == terms.judged_files(all_files)

  listed = sony.without_housekeeping(all_files)
  grouping = exposures.group(listed)
  edits = card_edits.edits_on(listed, grouping)
  Card { listed, exposures: take grouping.exposures, edits }
}

pub type Cards {
  pub readonly listings: ProofOnly<List<List<File>>>,
  pub readonly all: List<Card>,
  edits_by_checksum: Map<Text?, List<CardEdit>>,
}
  claim @all.size == @listings.size
    and every index, card in @all { card.listed == @listings[index] }
  claim every checksum, found in @edits_by_checksum {
    every known in found {
      known.file.checksum == checksum and @listings.has(known.card)
    }
  }
  claim every card in @listings {
    every file in card {
      if file.kind is :edit_file {
        @edits_by_checksum.get(file.checksum) is some(found)
          and any known in found { known.file == file and known.card == card }
      }
    }
  }

pub fn Cards.new(listings: [List<File>]) -> Cards {
  claim result.listings == listings.map(listed => terms.judged_files(listed))

  spec judged = listings.map(listed => terms.judged_files(listed))
  all = listings.map(listed => Card.new(listed))
  edits = all.flat_map(card => card.edits)
  proof has_all_edits(judged, all, edits)
  edits_by_checksum = edits.group_by(known => known.file.checksum)

  // Without this step, the type's last claim needs the longer search.
  prove every known in edits {
    edits_by_checksum.get(known.file.checksum) is some(found) and found.has(known)
  }

  Cards { listings: proof_only(judged), all, edits_by_checksum }
}

// Whether `later`, in the backup, is another photo's edit, and so no later version of `own`. File
// numbers repeat, so one photo's edit can overwrite another's, and only its bytes give it away.
pub fn Cards.is_anothers(self, later: File, own: CardEdit) -> Bool {
  claim result == edit_terms.is_anothers(later, own.file, own.card, @listings)

  if not files.is_later(later, own.file) or files.is_copy(later, own.file) { return false }
  found = @edits_by_checksum.get(later.checksum) else return false
  later.checksum is not none
    and found.any(other => other.file.size == later.size and not own.shares_an_image_with(other))
}

proof fn has_all_edits(listings: [List<File>], all: [Card], edits: [CardEdit]) {
  require all.size == listings.size, every index, card in all { card.listed == listings[index] }
  require every known in edits {
    any card in all { card.edits.has(known) }
  }

  require every card in all {
    every known in card.edits { edits.has(known) }
  }

  claim every known in edits { listings.has(known.card) }
  claim every listed in listings {
    every file in listed {
      if file.kind is :edit_file {
        any known in edits { known.file == file and known.card == listed }
      }
    }
  }
}
