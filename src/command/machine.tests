// Lets tests run the real main on a simulated machine.
import server/scenarios { CommandResult, main_host, write_file }
import ../main
import ../samples

// The disk starts empty, and each file that's written to it is dated 2026-06-20 14:30:05.25 UTC.
pub fn on_machine(scene: fn()) {
  scenarios.run(main.main, autostart: false, () => {
    main_host().edit_disk(disk => { disk.time = 1_781_965_805_250_000_000 })
    scene()
  })
}

// `samples.csv_of` says how to write a row.
pub fn write_listing(name: Str, rows: [Str]) { write_file(name, samples.csv_of(rows)) }

// Writes the listings a, b, backup and rejects, which clear card a and hold card b. The two cameras
// have both reached file number 1, in the same second.
pub fn write_two_cards() {
  write_listing("a", ["1.CR3 30 a1 A 05", "1.JPG 9 b1 A 05", "2.CR3 30 a2 A 06"])
  write_listing("b", ["1.CR3 30 c1 B 05"])
  write_listing("backup", ["smith-1.CR3 30 a1 A 05"])
  write_listing("rejects", ["smith-2.CR3 30 a2"])
}

pub fn refusal(message: Str) -> CommandResult {
  CommandResult { exit_code: 2, stderr: "safe-to-wipe: {message}\n" }
}
