// Loading a compiled table, and what `replay`, `ways` and `decompile` print from it.
import server/scenarios { CommandResult, read_file_bytes, run_command, write_file }
import ../compiled
import ../helpers { sequence, tables_of }
import ./tool { compile_turkish, failure, no_pair, no_twin, printing, refusing, warning, with_tool }

test "a file that the compiler wouldn't have written is refused" with scenarios {
  command = each("replay", "ways", "decompile", "lesson")
  clashing = [sequence("dead:^ a", 'â'), sequence("dead:^ a a", 'x')]
  files = [
    (copy "layout a".bytes, "in: this isn't a compiled layout"),
    (compiled.encode(tables_of([])) + [0], "in: the compiled layout is damaged"),
    (compiled.encode(tables_of([], "iI ıI")), "in: the compiled layout contradicts itself"),
    (compiled.encode(tables_of([], "", clashing)), "in: the compiled layout contradicts itself"),
    (compiled.encode(tables_of(["i"], required: "iı")), "layout test can't type ı"),
    (
      compiled.encode(tables_of(["i a"], required: "iai")),
      "in: the compiled layout requires i twice",
    ),
  ]
  with_tool(() => {
    expect run_command("{command} in") == failure(2, "in: no such file or folder")
    for (contents, message) in files {
      write_file("in", contents)
      expect run_command("{command} in") == failure(1, message)
    }
  })
}

test "a table that has blank symbols loads, and they're printed as their codes" with scenarios {
  text = """
    layout base

    require U+2800 U+FFFC U+1D159

    key space U+0020 U+2800 U+FFFC U+1D159
    """
  rows: List<Text> = ["U+2800\tshift+space", "U+FFFC\taltgr+space", "U+1D159\tshift+altgr+space"]
  with_tool(() => {
    write_file("a", text)
    expect run_command("compile a -o out") == CommandResult {}
    expect run_command("ways out") == printing(rows)
    expect run_command("decompile out") == printing([text])
    expect run_command("lesson out --steps", input: "\u{2800}") == printing([rows[0], ""])
    expect run_command("lesson out --only space", input: "\u{fffc}")
      == refusing(["line 1, column 1: can't yet type U+FFFC, 1 in all"])
    expect run_command("replay out shift+space") == printing(["\u{2800}"])
  })
}

test "each line of standard input is replayed from a keyboard at rest" with scenarios {
  with_tool(() => {
    compile_turkish("q")
    expect run_command("replay q.klay", input: "caps C01 shift+E03\r\n\nC01") == CommandResult {
      ..warning(["line 1: dead:^ is still waiting for a key"]),
      stdout: "A\n\na\n",
    }
  })
}

test "a replay stops at a line with a word that isn't a keystroke" with scenarios {
  with_tool(() => {
    compile_turkish("q")
    message = "line 2: `q` isn't a keystroke, such as D01, shift+altgr+D01, space or caps"
    expect run_command("replay q.klay", input: "C01\nC01 q\nC01\n")
      == CommandResult { ..failure(1, message), stdout: "a\n" }
  })
}

test "a way is printed beside its character" with scenarios {
  with_tool(() => {
    write_file(
      "mine",
      "layout mine\nkey D01 i dead:^ U+0020\npair i İ\nsequence dead:^ i -> î\nrequire î İ U+0020",
    )
    expect run_command("compile mine -o out")
      == warning([no_pair("mine", "`pair ı I`"), no_twin("mine", "dead:^ i", "dead:^ İ")])
    expect run_command("ways out")
      == printing(["î\tshift+D01 D01", "İ\tcaps D01 caps", "U+0020\taltgr+D01"])
  })
}

test "a decompiled layout needs no parents, and compiles to the same file" with scenarios {
  arrangement = each("q", "f")
  with_tool(() => {
    compile_turkish(arrangement)
    write_file("flat", run_command("decompile {arrangement}.klay").stdout)
    expect run_command("compile flat -o again") == CommandResult {}
    expect read_file_bytes("again") == read_file_bytes("{arrangement}.klay")
  })
}
