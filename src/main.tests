// Runs the real main on a simulated machine, and tests how it reads and writes. The tests of what
// it says about its files are in cases/, by subject.
import sim
import system { FakeDisk }
import server/scenarios { run_command, start_command }
import ./cases/helpers { with_tool }

pub fn with_files(rows: Str, before: Str, after: Str, scene: fn()) {
  files = [("sample", rows.bytes), ("current", before.bytes), ("proposal", after.bytes)]
  scenarios.run(main, autostart: false, files: files, scene)
}

test "a file gets a second reading if it changed during the first, but no third"
    with Fs, Disk, FileInfo, FileControl = FakeDisk.new() {
  (changes, is_mistaken) = (each(0..=3), each(false, true))
  io.save("rows", "0")

  var readings = 0
  outcome = read_steadily("rows", _ => {
    readings += 1
    text = io.read_text("rows") catch _ { panic("the disk works") }
    if readings > changes { return text }

    // A save puts a new file of the same size in the old one's place.
    io.save("rows", "{readings}") catch _ { panic("the disk works") }
    if is_mistaken { fail Failure.bad_input("half written") }
    text
  }) catch failure {
    "{failure}"
  }

  expect readings == min(changes + 1, 2)
  expect outcome
    == if changes < 2 { "{changes}" } else { "read_failed(\"rows: the file is still changing\")" }
}

test "a change to the open file is noticed, even if its name shows none"
    with Fs, Disk, FileInfo, FileControl = FakeDisk.new() {
  io.save("rows", "0")
  io.save("other", "1")

  // It's as if the other file had the name for a moment, just as that was opened.
  var watch = Watch.open("other")
  (watch.path, watch.name_stat) = ("rows", stat_of("rows"))
  expect watch.fail_if_changed() succeeds

  io.open_to_write("other").add("2")
  expect watch.fail_if_changed() fails Changed {}
}

test "a change that was seen leads to a second reading, even if it's since been undone"
    with Fs, Disk, FileInfo, FileControl = FakeDisk.new() {
  io.save("rows", "0")

  var readings = 0
  last = read_steadily("rows", _ => {
    readings += 1
    if readings == 1 { fail Changed {} }
    readings
  })

  expect last == 2
}

test "a failed read or write is reported, and never changes a figure" with scenarios {
  with_tool(() => {
    expected = run_command("sample current proposal")
    outcome = simulate(only: [:error], () => run_command("sample current proposal"))
    if outcome == expected { return }
    if outcome.stderr.starts_with("scorekeeper: the report is incomplete: ") {
      expect outcome.exit_code == 3 and expected.stdout.starts_with(outcome.stdout)
      return
    }

    expect outcome.exit_code == 2 and outcome.stdout == ""
    expect ["sample", "current", "proposal"].any(name => {
      outcome.stderr.starts_with("scorekeeper: {name}: ")
    })
  })
}

test "a reader that goes away ends the tool with 141" with scenarios {
  with_tool(() => {
    process = start_command("sample current proposal")
    process.close_output()
    expect process.wait_for_exit(1m) == 141
  })
}
