// These tests run the real main on a simulated machine.
import server/scenarios {
  CommandResult, check_all_or_nothing, check_concurrent, read_file, read_file_bytes, run_command,
  write_file,
}

const shipped: [(Str, [u8])] = embed "../layouts/"
const turkish = "latin.layout turkish.layout turkish-q.layout turkish-f.layout"

// Runs a test's commands on a machine that has the shipped layouts.
fn with_tool(scene: fn()) {
  scenarios.run(main, autostart: false, () => {
    for (name, contents) in shipped { write_file(name, contents) }
    scene()
  })
}

fn failure(exit_code: Int, message: Str) -> CommandResult {
  CommandResult { exit_code, stderr: "keylay: {message}\n" }
}

fn compile_turkish(arrangement: Str) {
  expect run_command("compile {turkish} --layout turkish-{arrangement} -o {arrangement}.klay")
    == CommandResult {}
}

test "both Turkish arrangements compile, to about a kilobyte or less" with scenarios {
  with_tool(() => {
    for arrangement in ["q", "f"] {
      compile_turkish(arrangement)
      expect read_file_bytes("{arrangement}.klay") is some(file) and file.size <= 1200
    }
  })
}

test "a layout that can't type its alphabet is refused, and the old table stays" with scenarios {
  with_tool(() => {
    write_file("out", "old")
    write_file("mine", "layout mine extends turkish-q\nkey D08 i İ\nkey E03 3 ^")
    expect run_command("compile {turkish} mine -l mine -o out")
      == failure(1, "layout mine can't type ı I â î û Â Î Û")
    expect read_file("out") == "old"
  })
}

test "a sequence that begins another is refused, and no table is written" with scenarios {
  with_tool(() => {
    write_file("one", "layout one\nsequence dead:^ a -> â")
    write_file("two", "layout two extends one\n\nsequence dead:^ a a -> x")
    expect run_command("compile two one -o out") == failure(
      1,
      "one:2: sequence dead:^ a is complete, but is also the beginning of dead:^ a a at two:3",
    )
    expect read_file_bytes("out") is none
  })
}

test "a command that can't be carried out says why" with scenarios {
  with_tool(() => {
    expect run_command("compile missing -o out") == failure(2, "missing: no such file or folder")
    expect run_command("compile {turkish} -o out")
      == failure(2, "choose one of latin, turkish, turkish-q, turkish-f with --layout")
    expect run_command("compile latin.layout").exit_code == 2
    expect run_command("compile {turkish} -l turkish-q -o nowhere/out")
      == failure(3, "nowhere/out: no such file or folder")
  })
}

test "a source is never overwritten" with scenarios {
  with_tool(() => {
    write_file("mine", "layout mine")
    expect run_command("compile mine -o ./mine") == failure(2, "--out is one of the sources")
    expect read_file("mine") == "layout mine"
  })
}

fn with_two_layouts(scene: fn()) {
  files = [("a", "layout a\nkey D01 a"), ("b", "layout b\nkey D01 b")]
  scenarios.run(main, autostart: false, files: files.map(x => (x.0, x.1.bytes)), () => {
    expect run_command("compile a -o out") == CommandResult {}
    scene()
  })
}

test "whatever fails, the table is the old one or the new one" with scenarios {
  with_two_layouts(() => check_all_or_nothing("compile b -o out"))
}

test "two compiles at once act as if one ran after the other" with scenarios {
  with_two_layouts(() => check_concurrent("compile a -o out", "compile b -o out"))
}
