// Files that change while the command reads them.
import sim
import tasks
import server/scenarios { CommandResult, run_command, start_command, write_file }
import ./helpers { current, header, proposal, sample, with_tool }

// Runs the command, and rewrites the sample at one of its file operations. Each is tried in turn.
fn run_and_rewrite(rewritten: Str) -> CommandResult {
  operation = each(1..=36)
  _ = tasks.sleep(2s)  // A change that keeps the size only shows in the file's time.
  (outcome, rewrite) = sim.pause_at_file_operation(
    operation,
    1m,
    () => run_command("sample current proposal"),
    _ => write_file("sample", rewritten),
  )

  if operation == 36 { expect rewrite is none }  // So no operation was left out.
  outcome
}

test "a file that's rewritten while it's read isn't scored as a mixture" with scenarios {
  // These are the same households, but they'd be others under the old file's header.
  rewritten = """
    income,weight,adults,children
    10000,60,1,1
    50000,30,2,0
    200000,10,2,0
    5,0,1,0
    """

  with_tool(() => {
    expected = run_command("sample current proposal")
    expect run_and_rewrite(rewritten + each("", "\n")) == expected
  })
}

test "households that change at any point of a run are scored as they end up" with scenarios {
  // The file may be caught half written, and so invalid.
  first = each(sample, sample + "\n\"1\",5,1,0", sample + "\n1,5", "")
  second = each(
    sample.replace("60,", "70,"),
    sample + "\n7,30000,1,0",
    sample + "\n\"7\",30000,1,0",
    header + "1,5,1,0",
    sample + "\n7,30000",
  )

  with_tool(() => {
    write_file("sample", first)
    expect run_and_rewrite(second) == run_command("sample current proposal")
  })
}

// Each file that the tool reads, with a line that may be added to it. Quotes around a number need
// the full CSV reader, so that sample is read whole.
const growing_files: List<(Text, Text, Text)> = [
  ("sample", sample, "\n7,30000,1,0"),
  ("sample", sample + "\n\"1\",5,1,0", "\n7,30000,1,0"),
  ("current", current, "\n# a comment"),
  ("proposal", proposal, "\n# a comment"),
]

test "a file that never stops changing gives no report, however it's read" with scenarios {
  with_tool(() => {
    (name, text, line) = each(growing_files)
    write_file(name, text)
    sizes = each([1, 2, 3, 4, 5, 6, 7], [7, 6, 5, 4, 3, 2, 1], [1, 1, 1, 1, 1, 1, 1])
    process = start_command("sample current proposal")
    for at in 0..200 {
      write_file(name, text + line.repeat(sizes[at % 7]))
      _ = tasks.sleep(100us)
    }

    expect process.wait_for_exit(1m) == 2 and process.stdout() == ""
    expect process.stderr() == "scorekeeper: {name}: the file is still changing\n"
  })
}
