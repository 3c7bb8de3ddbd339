// What the tests in this folder share. They run the real main on a simulated machine.
import server/scenarios { CommandResult, read_file_bytes, run_command, write_file }
import ../compiled
import ../layout
import ../main

const shipped: [(Str, [u8])] = embed "../../layouts/"
pub const turkish = "latin.layout turkish.layout turkish-q.layout turkish-f.layout"

// Runs a test's commands on a machine that has the shipped layouts.
pub fn with_tool(scene: fn()) {
  scenarios.run(main.main, autostart: false, () => {
    for (name, contents) in shipped { write_file(name, contents) }
    scene()
  })
}

// The same, once `text` has been saved as a.layout and compiled to a.klay with no warning.
pub fn with_compiled(text: Str, scene: fn()) {
  with_tool(() => {
    write_file("a.layout", text)
    expect run_command("compile a.layout -o a.klay") == CommandResult {}
    scene()
  })
}

// Compiles a shipped arrangement, "q" or "f", to q.klay or f.klay.
pub fn compile_turkish(arrangement: Str) {
  expect run_command("compile {turkish} --layout turkish-{arrangement} -o {arrangement}.klay")
    == CommandResult {}
}

pub fn turkish_tables(arrangement: Str) -> layout.Tables {
  compiled.decode(read_file_bytes("{arrangement}.klay") else panic("it has been compiled"))
}

// Each of these four is all that a command gives: its exit code, and both of its streams.
pub fn printing(lines: [Text]) -> CommandResult { CommandResult { stdout: text_of(lines) } }

pub fn warning(messages: [Text]) -> CommandResult {
  CommandResult { stderr: text_of(messages.map(message => "keylay: warning: {message}")) }
}

pub fn refusing(lines: [Text]) -> CommandResult {
  CommandResult { exit_code: 1, stderr: text_of(lines) }
}

pub fn failure(exit_code: Int, message: Str) -> CommandResult {
  CommandResult { exit_code, stderr: "keylay: {message}\n" }
}

fn text_of(lines: [Text]) -> Text { lines.map(line => "{line}\n").join("") }

// These two are messages for `warning`.
pub fn no_pair(name: Str, lines: Str) -> Text {
  "layout {name} lacks {lines}, which caps lock needs"
}

pub fn no_twin(name: Str, present: Str, absent: Str) -> Text {
  "layout {name} has a sequence for `{present}` but none for `{absent}`"
}
