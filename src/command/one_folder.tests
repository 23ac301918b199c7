// Copies two cameras' cards into one folder, where an edit overwrites any other of the same name,
// and checks that the command names just the edits that were lost.
import server/scenarios { run_command }
import ./machine

type Camera = a | b
type Format = cr3 | cr2 | nef | jpg
type Few = Int where 1 <= it <= 2

// A culled photo's edit is copied too, since it's culled afterwards.
data Photo { camera: Camera, format: Format, number: Few, edited_on: Few, is_culled: Bool }

type Photos = List<Photo> where it.size <= 6

fn Photo.image_row(self, folder: Str, id: Int) -> Text {
  "{folder}/{@number}.{@format.name} 30 a{id}"
}

fn Photo.edit_row(self, folder: Str, id: Int) -> Text {
  "{folder}/{@number}.xmp 5 e{id} - - 0{@edited_on}"
}

fn write_listing(name: Str, rows: [Text]) { machine.write_listing(name, rows.map(row => row[..])) }

test "an edit is named exactly when another photo's overwrote it" (photos: Photos) with scenarios {
  var cards = [List<Text>(), List<Text>()], rejects = List<Text>(), lost = List<Text>()
  var folder = Map<Text, Text>()
  for id, photo in photos {
    cards[Int(photo.camera)].append([photo.image_row("{id}", id), photo.edit_row("{id}", id)])
    folder["{photo.number}.xmp"] = photo.edit_row("smith", id)
    if photo.is_culled {
      rejects.push(photo.image_row("{id}", id))
      continue
    }

    // The photos themselves aren't lost: one whose name is taken gets a folder of its own.
    name = "{photo.number}.{photo.format.name}"
    is_taken = folder.has(name)
    if is_taken {
      folder["{id}/{name}"] = photo.image_row("{id}", id)
      folder["{id}/xmp"] = photo.edit_row("{id}", id)
    } else {
      folder[name] = photo.image_row("smith", id)
      if photos[id + 1..].any(later => later.number == photo.number) {
        lost.push("{id}/{photo.number}.xmp")
      }
    }
  }

  machine.on_machine(() => {
    write_listing("a", cards[0])
    write_listing("b", cards[1])
    write_listing("backup", folder.values())
    write_listing("rejects", rejects)
    report = run_command("a b --backup backup --rejects rejects").stdout
    named = report.lines().filter_map(line => line.strip_prefix("    ")?.cut(' ').0)
    expect named.map(path => "{path}").sorted() == lost.sorted()
  })
}
