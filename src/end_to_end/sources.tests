// Which sources `compile` accepts, and what it says of the others.
import server/scenarios { CommandResult, read_file, read_file_bytes, run_command, write_file }
import ../compiled
import ../layout
import ./tool { failure, no_pair, printing, turkish, warning, with_tool }

test "a command that can't be carried out says why" with scenarios {
  with_tool(() => {
    expect run_command("compile missing -o out") == failure(2, "missing: no such file or folder")
    expect run_command("compile {turkish} -o out")
      == failure(2, "choose one of latin, turkish, turkish-q, turkish-f with --layout")
    expect run_command("compile latin.layout").exit_code == 2
    expect run_command("compile {turkish} -l turkish-q -o nowhere/out")
      == failure(3, "nowhere/out: no such file or folder")
  })
}

test "a layout that can't type its alphabet is refused, and the old table stays" with scenarios {
  with_tool(() => {
    write_file("out", "old")
    write_file("mine", "layout mine extends turkish-q\nkey D08 i İ\nkey E03 3 ^")
    expect run_command("compile {turkish} mine -l mine -o out")
      == failure(1, "layout mine can't type ı I â î û Â Î Û")
    expect read_file("out") == "old"
  })
}

test "a sequence that begins another is refused, and no table is written" with scenarios {
  with_tool(() => {
    write_file("one", "layout one\nsequence dead:^ a -> â")
    write_file("two", "layout two extends one\n\nsequence dead:^ a a -> x")
    expect run_command("compile two one -o out") == failure(
      1,
      "one:2: sequence dead:^ a is complete, but is also the beginning of dead:^ a a at two:3",
    )
    expect read_file_bytes("out") is none
  })
}

test "a layout that extends itself is refused, and another isn't compiled instead" with scenarios {
  with_tool(() => {
    write_file("mine", "layout mine extends mine\nrequire ə")
    expect run_command("compile latin.layout turkish.layout turkish-q.layout mine -o out")
      == failure(1, "mine:1: layout mine inherits from itself")
    expect read_file_bytes("out") is none
  })
}

test "a source with no layout is refused, and another isn't compiled instead" with scenarios {
  with_tool(() => {
    write_file("mine", each("", "// layout mine extends turkish-q\n"))
    expect run_command("compile latin.layout turkish.layout turkish-q.layout mine -o out")
      == failure(1, "mine:1: this source has no layout")
    expect read_file_bytes("out") is none
  })
}

test "comments, tabs, codes, a byte-order mark and combining accents are read" with scenarios {
  lines = [
    "\u{feff}layout school // no\u{a0}break, zero\u{200b}width",
    "require U+00A0 s\u{327}",
    "key space U+0020 U+0020 U+00A0",
    "key C10\ts\u{327} Ş",
  ]
  with_tool(() => {
    write_file("a", lines.join("\n"))
    expect run_command("compile a -o out") == warning([no_pair("school", "`pair ş Ş`")])
    expect run_command("ways out") == printing(["U+00A0\taltgr+space", "ş\tC10"])
  })
}

test "a comment doesn't hide the required letters after a lone CR" with scenarios {
  with_tool(() => {
    write_file("mine", "layout mine extends turkish-q // Bizim okul\rrequire ə\r")
    expect run_command("compile {turkish} mine -l mine -o out")
      == failure(1, "mine:1: U+000D breaks this line, but only LF or CR LF can end one")
    expect read_file_bytes("out") is none
  })
}

test "a character that can't be seen is refused, and doesn't shift a key's levels" with scenarios {
  (char, code) = each(
    ('\u{a0}', "U+00A0"),
    ('\u{200b}', "U+200B"),
    ('\u{2800}', "U+2800"),
    ('\u{fffc}', "U+FFFC"),
    ('\u{1d159}', "U+1D159"),
  )
  with_tool(() => {
    write_file("mine", "layout mine extends turkish-q\nrequire ə\nkey C03 same same {char} ə\n")
    expect run_command("compile {turkish} mine -l mine -o out")
      == failure(1, "mine:3: {code} can't be seen: remove it, or write it as its code")
    expect read_file_bytes("out") is none
  })
}

test "a layout's name may be saved or asked for with combining accents" with scenarios {
  names = ["türkçe", "tu\u{308}rkc\u{327}e"]
  (saved, asked_for) = (names[each(0, 1)], names[each(0, 1)])
  with_tool(() => {
    write_file("mine", "layout {saved}\nlayout other")
    expect run_command("compile mine -l {asked_for} -o out") == CommandResult {}
    expect run_command("decompile out") == printing(["layout türkçe"])
  })
}

test "a name's letter that can't be seen is decompiled, and read, as its code" with scenarios {
  asked_for = each("UU+3164A", "U\u{3164}A")
  with_tool(() => {
    write_file("in", compiled.encode(layout.Tables { name: "U\u{3164}A" }))
    expect run_command("decompile in") == printing(["layout UU+3164A"])

    write_file("flat", "layout UU+3164A\nlayout other extends UU+3164A")
    expect run_command("compile flat -l {asked_for} -o again") == CommandResult {}
    expect read_file_bytes("again") == read_file_bytes("in")
  })
}
