// These tests take one layout through several commands. Those of each subject are in end_to_end/.
import server/scenarios { CommandResult, run_command, write_file }
import ./end_to_end/tool { failure, printing, turkish, with_compiled, with_tool }

test "the example in README.md runs as it's shown" with scenarios {
  school = """
    layout school extends turkish-q
    require ə Ə ŭ
    key C03 same same ə Ə
    key C04 same same dead:˘
    pair ə Ə
    """
  command = "compile {turkish} school.layout --layout school -o school.klay"
  with_tool(() => {
    write_file("school.layout", school)
    expect run_command(command) == failure(1, "layout school can't type ŭ")

    write_file("school.layout", "{school}\nsequence dead:˘ u -> ŭ")
    expect run_command(command) == CommandResult {}
    expect run_command("replay school.klay altgr+C03 C09 C11 space caps altgr+C03 C09 C11")
      == printing(["əli ƏLİ"])
    expect run_command("replay school.klay altgr+C04 D07") == printing(["ŭ"])
    expect run_command("lesson school.klay", input: "Əli\n")
      == printing(["shift+altgr+C03 C09 C11"])
  })
}

const parent_and_child = """
  layout base
  require a A
  key E02 2
  key E03 3 dead:^
  key C01 a A @
  key C11 i
  key space U+0020
  pair a A
  sequence dead:^ U+0020 -> ^
  sequence dead:^ a -> â

  layout school extends base
  require İ Î ı a U+0020
  key D08 ı I
  key C01 same same none æ
  pair i İ
  pair ı I
  sequence dead:^ i -> î
  sequence dead:^ İ -> Î

  """

const flattened = """
  layout school

  require a A İ Î ı U+0020

  key E02 2
  key E03 3 dead:^
  key D08 ı I
  key C01 a A none æ
  key C11 i
  key space U+0020

  pair a A
  pair i İ
  pair ı I

  sequence dead:^ U+0020 -> ^
  sequence dead:^ a -> â
  sequence dead:^ i -> î
  sequence dead:^ İ -> Î
  """

test "a table outlasts two faulty children, and then serves every command" with scenarios {
  with_compiled(parent_and_child, () => {
    write_file("b.layout", "layout annex extends school\nkey D08 none none\nkey E03 same ^\n")
    expect run_command("compile a.layout b.layout -o a.klay")
      == failure(1, "layout annex can't type Î ı")

    write_file("c.layout", "layout annex extends school\nsequence dead:^ a a -> å\n")
    clash = "sequence dead:^ a is complete, but is also the beginning of dead:^ a a at c.layout:2"
    expect run_command("compile a.layout c.layout -o a.klay") == failure(1, "a.layout:10: {clash}")

    expect run_command("decompile a.klay") == printing([flattened])
    expect run_command("ways a.klay") == printing([
      "a\tC01",
      "A\tshift+C01",
      "İ\tcaps C11 caps",
      "Î\tshift+E03 caps C11 caps",
      "ı\tD08",
      "U+0020\tspace",
    ])

    lines = "caps C11 D08 shift+E03\nshift+E03 altgr+C01 C11 shift+E03 E02\nC01 q\nC01\n"
    message = "line 3: `q` isn't a keystroke, such as D01, shift+altgr+D01, space or caps"
    expect run_command("replay a.klay", input: lines) == CommandResult {
      exit_code: 1,
      stdout: "İI\nî^2\n",
      stderr: "keylay: warning: line 1: dead:^ is still waiting for a key\nkeylay: {message}\n",
    }

    expect run_command("lesson a.klay --quick", input: "2^a ^2\n^ ^İ^\n") == printing([
      "E02 shift+E03 space C01 space shift+E03 E02",
      "shift+E03 space space shift+E03 space caps C11 caps shift+E03 space",
    ])
    expect run_command("ways a.layout") == failure(1, "a.layout: this isn't a compiled layout")
  })
}
