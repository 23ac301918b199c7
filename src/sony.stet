// Knows the indexes, databases and thumbnails that a Sony camera keeps on its card.
// This is only for cards: in the backup and the rejects, the same folders are ordinary ones.
import ./files { File }
import ./terms

pub fn without_housekeeping(card: [File]) -> List<File> {
  claim result == terms.judged_files(card)

  // A card that has neither folder is judged whole.
  claim if (every file in card { not terms.is_in_sony_folder(file) }) { result == card }

  // None of the camera's index files is left to hold the card.
  claim every file in result { not (terms.is_in_sony_folder(file) and terms.is_index(file)) }

  // No raw file, edit, video or unknown format is passed over, wherever it lies.
  claim every file in card {
    if file.kind is :edit_file or terms.is_irreplaceable(file) { result.has(file) }
  }

  card.filter(file => not is_housekeeping(file))
}

// The camera records its videos below PRIVATE too, so the folder alone isn't enough.
fn is_housekeeping(file: File) -> Bool {
  claim result == terms.is_sony_housekeeping(file)

  path = files.normalized(file.path)
  if not (path.starts_with("avf_info/") or path.starts_with("private/")) { return false }
  match file.kind {
    :housekeeping => true
    :raw | :edit_file => false
    :picture => path.contains("/thmbnl/")
    :other => match format_of(file.extension) {
      :index => true
      :media => false
      :unknown => not (path.contains("/clip/") or path.contains("/stream/"))
    }
  }
}

type Format = index | media | unknown

// An RSV file is a video that was interrupted, and can often be recovered.
table format_of(extension: Str) -> Format {
  "bdm" or "bim" or "bin" or "bnp" or "cpi" or "dat" or "ind" or "inp" => :index
  "int" or "mpl" or "ppn" or "smi" or "tdt" or "thm" or "tid" or "xml" => :index
  "3gp" or "avi" or "braw" or "crm" or "m2t" or "m2ts" or "m4v" or "mkv" => :media
  "mov" or "mp4" or "mpeg" or "mpg" or "mts" or "mxf" or "rsv" or "webm" or "wmv" => :media
  "aac" or "aif" or "aiff" or "flac" or "m4a" or "mp3" or "wav" => :media
  "arq" or "avif" or "bmp" or "gif" or "jxl" or "mpo" or "png" => :media
  "psb" or "psd" or "tif" or "webp" => :media
  else                              => :unknown
}
