// Cards, backups and rejects that are given as folders, alone or with listings.
import server/scenarios { CommandResult, main_host, run_command, write_file }
import ../checksums { Algorithm }
import ../photos
import ../samples
import ./machine { on_machine, refusal, write_listing }

test "a card, the backup and the rejects may be folders" with scenarios {
  stdout = """
    card: SAFE TO WIPE
      2 exposures, 2 originals: 1 backed up, 1 rejected, 0 at risk
      Backed up:
        DCIM/100CANON/IMG_0001.CR3 -> Smith, Ann/001.CR3
      Rejected:
        DCIM/100CANON/IMG_0002.CR3

    Can be reused: card
    Keep for now:  none

    """
  on_machine(() => {
    write_file("card/DCIM/100CANON/IMG_0001.CR3", "raw one\n")
    write_file("card/DCIM/100CANON/IMG_0001.xmp", "five stars\n")
    write_file("card/DCIM/100CANON/IMG_0002.CR3", "raw two\n")
    write_file("card/DCIM/CANONMSC/M0100.CTG", "catalog\n")
    write_file("card/.fseventsd/fseventsd-uuid", "id\n")
    write_file("card/System Volume Information/IndexerVolumeGuid", "guid\n")
    write_file("drive/Smith, Ann/001.CR3", "raw one\n")
    write_file("drive/Smith, Ann/001.xmp", "five stars\n")
    write_file("culled/.Trash/002.CR3", "raw two\n")
    expect run_command("card --backup drive --rejects culled --pairs") == CommandResult { stdout }
  })
}

test "any folder that can't be read in full stops the run before a verdict" with scenarios {
  path = "{each("a", "b", "drive", "culled")}/{each("1.CR3", "sub", "sub/.DS_Store")}"
  on_machine(() => {
    for folder in ["a", "b", "drive", "culled"] {
      write_file("{folder}/1.CR3", "raw one\n")
      write_file("{folder}/sub/.DS_Store", "")
    }

    expect run_command("a b --backup drive --rejects culled").exit_code == 0
    main_host().edit_disk(disk => { disk.denied = [path] })
    expect run_command("a b --backup drive --rejects culled") == refusal("{path}: access is denied")
  })
}

test "a folder is refused if its listing would be" with scenarios {
  on_machine(() => {
    write_file("card/1.CR3", "raw one\n")
    write_file("card/1.CR3 ", "raw two\n")
    write_file("drive/x.CR3", "raw one\n")
    expect run_command("card --backup drive")
      == refusal("card: line 3 of its listing: 1.CR3 is already listed on line 2")
  })
}

test "a folder's times are compared with a listing's" with scenarios {
  stdout = """
    card: SAVE THE EDITS FIRST (the originals are safe)
      1 exposure, 1 original: 1 backed up, 0 rejected, 0 at risk
      Edits newer than their backups:
        DCIM/1.xmp -> w/x.xmp

    Can be reused: none
    Keep for now:  card

    """
  on_machine(() => {
    write_file("card/DCIM/1.CR3", "raw one\n")
    write_file("card/DCIM/1.xmp", "five stars\n")
    write_listing("cloud.csv", [
      "w/x.CR3 8 8d1eb5c48267d59b90e714e2f2d709b3 - - 2020-06-21T09:00:00Z",
      "w/x.xmp 11 b76d7cc41a3c9b362e87395e9121a046 - - 2020-06-21T09:00:00Z",
    ])
    expect run_command("card --backup cloud.csv --checksum md5")
      == CommandResult { exit_code: 1, stdout }
  })
}

test "a truncated upload in a folder is paired by the details that survive" with scenarios {
  stdout = """
    card.csv: DO NOT WIPE
      2 exposures, 2 originals: 0 backed up, 0 rejected, 2 at risk
      Missing originals:
        DSC_0002.NEF
      Truncated uploads:
        DSC_0001.NEF -> smith/001.NEF (256 of 50,000,000 bytes)

    Can be reused: none
    Keep for now:  card.csv

    """
  on_machine(() => {
    write_listing("card.csv", [
      "DSC_0001.NEF 50000000 {"a1".repeat(32)} 3001234 05.25",
      "DSC_0002.NEF 50000000 {"a2".repeat(32)} 3009999 05.25",
    ])
    write_file("drive/smith/001.NEF", photos.truncated_nef())
    expect run_command("card.csv --backup drive") == CommandResult { exit_code: 1, stdout }
  })
}

test "with a folder, a listing that has only another kind of checksum is refused" with scenarios {
  arguments = each(
    "card --backup cloud.csv",
    "cloud.csv --backup card",
    "card --backup drive --rejects cloud.csv",
    "cloud.csv --backup none.csv --rejects card",
  )
  on_machine(() => {
    write_file("card/DCIM/1.CR3", "raw one\n")
    write_file("drive/old.CR3", "raw two\n")
    write_listing("cloud.csv", ["w/x.CR3 8 1a20a223169d48eee180426751bf05dd9478d1fa"])
    write_listing("none.csv", [])
    expect run_command(arguments)
      == refusal("cloud.csv has no sha256 checksums, so use --checksum to say which kind it has")
    expect run_command("{arguments} --checksum sha1").exit_code == 0
  })
}

test "only known checksums outside the backup's trash say which kind a listing has" with scenarios {
  md5 = "8d1eb5c48267d59b90e714e2f2d709b3"
  (cloud_rows, exit_code): (List<Text>, u8) = each(
    (["a 8 -", "b 8 0000", "c 8 {samples.empty_checksums[1]}", ".Trash/d 8 ab"], 1),
    (["a 8 ab", "b 8 {md5}"], 0),
    (["a 8 ab", "b 8 {"0".repeat(32)}", "c 8 {samples.empty_checksums[0]}", ".Trash/d 8 {md5}"], 2),
  )
  on_machine(() => {
    write_file("card/1.CR3", "raw one\n")
    write_listing("cloud", cloud_rows.map(row => row[..]))
    expect run_command("card --backup cloud --checksum md5").exit_code == exit_code
  })
}

const folder_names: [Str; 6] = ["", "DCIM/", "dcim/a, \"b\"/", ".Trash/", ".fseventsd/", " x\\"]
const file_names: [Str; 7] = ["1.CR3", "1.JPG", "1.xmp", "2.CR3", "é\r\n.NEF", "1.CR3 ", "-"]

type Frame = Int where 1 <= it <= 2
type Place = card | drive | culled
type Damage = whole | truncated | changed | empty

data Stored {
  place: Place,
  folder: u8,
  name: u8,
  frame: Frame,
  format: photos.Format,
  damage: Damage,
}

fn Stored.path(self) -> Text {
  "{@place.name}/{folder_names[@folder % folder_names.size]}{file_names[@name % file_names.size]}"
}

fn Stored.contents(self) -> List<u8> {
  photo = photos.sample(@format).replace("30:05", "30:0{@frame}")
  match @damage {
    :whole => photo + "end".bytes
    :truncated => photo
    :changed => photo + "END".bytes
    :empty => []
  }
}

test "a folder is judged as its listing would be, in any mix" (
  stored: List<Stored>,
  is_listed: [Bool; 3],
  algorithm: Algorithm,
) with scenarios {
  on_machine(() => {
    write_file("card/.DS_Store", "")
    write_file("drive/.DS_Store", "")
    write_file("culled/.DS_Store", "")
    for file in stored { write_file(file.path(), file.contents()) }

    option = "--checksum {algorithm.name}"
    for place in Place.all {
      listed = run_command("--list {place.name} {option}")
      expect listed.exit_code == 0
      write_file("{place.name}.csv", listed.stdout)
    }

    names = Place.all.map(place => place.name + if is_listed[Int(place)] { ".csv" } else { "" })
    mixed = run_command("{names[0]} --backup {names[1]} --rejects {names[2]} --pairs {option}")
    expected = run_command("card.csv --backup drive.csv --rejects culled.csv --pairs")
    expect mixed.exit_code == expected.exit_code
    expect mixed.stdout.replace(".csv", "") == expected.stdout.replace(".csv", "")
  })
}
