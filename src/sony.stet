// Knows the indexes, databases, logs and thumbnails that a Sony camera keeps on its card.
// This is only for cards: in the backup and the rejects, the same folders are ordinary ones.
import ./files { File }
import ./terms

pub fn without_housekeeping(card: [File]) -> List<File> {
  claim result == terms.judged_files(card)

  // A card that has neither folder is judged whole.
  claim if (every file in card { not terms.is_in_sony_folder(file) }) { result == card }

  // None of the camera's index files is left to hold the card.
  claim every file in result { not (terms.is_in_sony_folder(file) and terms.is_index(file)) }

  // No raw file, edit, video or unknown format is passed over, wherever it lies.
  claim every file in card {
    if file.kind is :edit_file or terms.is_original_by_name(file) { result.has(file) }
  }

  card.filter(file => not is_housekeeping(file))
}

// The camera records its videos below PRIVATE too, so the folder alone isn't enough.
fn is_housekeeping(file: File) -> Bool {
  claim result == terms.is_sony_housekeeping(file)

  path = files.normalized(file.path)
  if not (path.starts_with("avf_info/") or path.starts_with("private/")) { return false }
  match file.kind {
    :housekeeping => true
    :raw | :edit_file => false
    :picture => path.contains("/thmbnl/")
    :other =>
      is_index(file.extension) or (file.extension == "log" and path.starts_with("private/sony/"))
  }
}

// These never hold a card, so keep to formats that can't be a photographer's own work.
table is_index(extension: Str) -> Bool {
  "bdm" or "bim" or "bin" or "bnp" or "cpi" or "dat" or "ind" or "inp" => true
  "int" or "mpl" or "ppn" or "smi" or "tdt" or "thm" or "tid" or "xml" => true
  else => false
}
