// These tests run the real main on a simulated machine.
import file_details
import server/scenarios {
  CommandResult, check_all_or_nothing, check_concurrent, main_host, read_file, read_file_bytes,
  run_command, write_file,
}
import ./helpers { sequence, tables_of }
import ./end_to_end/tool {
  compile_turkish, failure, no_pair, no_twin, printing, refusing, turkish, warning, with_compiled,
  with_tool,
}

test "a layout that can't type its alphabet is refused, and the old table stays" with scenarios {
  with_tool(() => {
    write_file("out", "old")
    write_file("mine", "layout mine extends turkish-q\nkey D08 i İ\nkey E03 3 ^")
    expect run_command("compile {turkish} mine -l mine -o out")
      == failure(1, "layout mine can't type ı I â î û Â Î Û")
    expect read_file("out") == "old"
  })
}

test "a sequence that begins another is refused, and no table is written" with scenarios {
  with_tool(() => {
    write_file("one", "layout one\nsequence dead:^ a -> â")
    write_file("two", "layout two extends one\n\nsequence dead:^ a a -> x")
    expect run_command("compile two one -o out") == failure(
      1,
      "one:2: sequence dead:^ a is complete, but is also the beginning of dead:^ a a at two:3",
    )
    expect read_file_bytes("out") is none
  })
}

test "a command that can't be carried out says why" with scenarios {
  with_tool(() => {
    expect run_command("compile missing -o out") == failure(2, "missing: no such file or folder")
    expect run_command("compile {turkish} -o out")
      == failure(2, "choose one of latin, turkish, turkish-q, turkish-f with --layout")
    expect run_command("compile latin.layout").exit_code == 2
    expect run_command("compile {turkish} -l turkish-q -o nowhere/out")
      == failure(3, "nowhere/out: no such file or folder")
  })
}

test "a layout that extends itself is refused, and another isn't compiled instead" with scenarios {
  with_tool(() => {
    write_file("mine", "layout mine extends mine\nrequire ə")
    expect run_command("compile latin.layout turkish.layout turkish-q.layout mine -o out")
      == failure(1, "mine:1: layout mine inherits from itself")
    expect read_file_bytes("out") is none
  })
}

test "a source with no layout is refused, and another isn't compiled instead" with scenarios {
  with_tool(() => {
    write_file("mine", each("", "// layout mine extends turkish-q\n"))
    expect run_command("compile latin.layout turkish.layout turkish-q.layout mine -o out")
      == failure(1, "mine:1: this source has no layout")
    expect read_file_bytes("out") is none
  })
}

test "a comment doesn't hide the required letters after a lone CR" with scenarios {
  with_tool(() => {
    write_file("mine", "layout mine extends turkish-q // Bizim okul\rrequire ə\r")
    expect run_command("compile {turkish} mine -l mine -o out")
      == failure(1, "mine:1: U+000D breaks this line, but only LF or CR LF can end one")
    expect read_file_bytes("out") is none
  })
}

test "a layout's name may be saved or asked for with combining accents" with scenarios {
  names = ["türkçe", "tu\u{308}rkc\u{327}e"]
  (saved, asked_for) = (names[each(0, 1)], names[each(0, 1)])
  with_tool(() => {
    write_file("mine", "layout {saved}\nlayout other")
    expect run_command("compile mine -l {asked_for} -o out") == CommandResult {}
    expect run_command("decompile out") == printing(["layout türkçe"])
  })
}

test "a name's letter that can't be seen is decompiled, and read, as its code" with scenarios {
  asked_for = each("UU+3164A", "U\u{3164}A")
  with_tool(() => {
    write_file("in", compiled.encode(layout.Tables { name: "U\u{3164}A" }))
    expect run_command("decompile in") == printing(["layout UU+3164A"])

    write_file("flat", "layout UU+3164A\nlayout other extends UU+3164A")
    expect run_command("compile flat -l {asked_for} -o again") == CommandResult {}
    expect read_file_bytes("again") == read_file_bytes("in")
  })
}

test "a source is never overwritten" with scenarios {
  with_tool(() => {
    write_file("mine", "layout mine")
    expect run_command("compile mine -o ./mine") == failure(2, "--out is one of the sources")
    expect read_file("mine") == "layout mine"
  })
}

test "a layout isn't lost when the table's name is forgotten" with scenarios {
  ankara = "layout ankara extends turkish-q\nrequire ə\nkey C03 same same ə\n"
  with_tool(() => {
    write_file("ankara.layout", ankara)
    expect run_command("compile -l turkish-q -o ankara.layout {turkish}")
      == failure(2, "ankara.layout isn't a compiled table")
    expect read_file("ankara.layout") == ankara
  })
}

test "a file that only nearly begins as a table does is left alone" with scenarios {
  contents = each("K", "KLAY", "KLAY\u{0}", "KLAY\u{2}more", "klay\u{1}", "\nKLAY\u{1}", "\u{0}")
  with_two_layouts(() => {
    write_file("mine", contents)
    expect run_command("compile a -o mine") == failure(2, "mine isn't a compiled table")
    expect read_file("mine") == contents
  })
}

test "an empty file is replaced, and so is a table, however damaged" with scenarios {
  with_two_layouts(() => {
    write_file("cut.klay", each("", "KLAY\u{1}", "KLAY\u{1}cut short"))
    expect run_command("compile a -o cut.klay") == CommandResult {}
    expect read_file_bytes("cut.klay") == read_file_bytes("out")
  })
}

test "a file that can't be read is left alone, even if it's a table" with scenarios {
  with_two_layouts(() => {
    old_table = read_file_bytes("out")
    main_host().edit_disk(disk => with Fs, Disk, FileInfo, FileControl = edit disk {
      file_details.chmod("out", 0o200) catch _ { panic("the file is there") }
    })

    expect run_command("compile b -o out") == failure(2, "out: access is denied")
    expect read_file_bytes("out") == old_table
  })
}

fn with_two_layouts(scene: fn()) {
  files = [("a", "layout a\nkey D01 a"), ("b", "layout b\nkey D01 b")]
  scenarios.run(main, autostart: false, files: files.map(x => (x.0, x.1.bytes)), () => {
    expect run_command("compile a -o out") == CommandResult {}
    scene()
  })
}

test "whatever fails, the table is the old one or the new one" with scenarios {
  with_two_layouts(() => check_all_or_nothing("compile b -o out"))
}

test "two compiles at once act as if one ran after the other" with scenarios {
  with_two_layouts(() => check_concurrent("compile a -o out", "compile b -o out"))
}

test "each line of standard input is replayed from a keyboard at rest" with scenarios {
  with_tool(() => {
    compile_turkish("q")
    expect run_command("replay q.klay", input: "caps C01 shift+E03\r\n\nC01") == CommandResult {
      ..warning(["line 1: dead:^ is still waiting for a key"]),
      stdout: "A\n\na\n",
    }
  })
}

test "a replay stops at a line with a word that isn't a keystroke" with scenarios {
  with_tool(() => {
    compile_turkish("q")
    message = "line 2: `q` isn't a keystroke, such as D01, shift+altgr+D01, space or caps"
    expect run_command("replay q.klay", input: "C01\nC01 q\nC01\n")
      == CommandResult { ..failure(1, message), stdout: "a\n" }
  })
}

test "a way is printed beside its character" with scenarios {
  with_tool(() => {
    write_file(
      "mine",
      "layout mine\nkey D01 i dead:^ U+0020\npair i İ\nsequence dead:^ i -> î\nrequire î İ U+0020",
    )
    expect run_command("compile mine -o out")
      == warning([no_pair("mine", "`pair ı I`"), no_twin("mine", "dead:^ i", "dead:^ İ")])
    expect run_command("ways out")
      == printing(["î\tshift+D01 D01", "İ\tcaps D01 caps", "U+0020\taltgr+D01"])
  })
}

test "a file that the compiler wouldn't have written is refused" with scenarios {
  command = each("replay", "ways", "decompile", "lesson")
  clashing = [sequence("dead:^ a", 'â'), sequence("dead:^ a a", 'x')]
  files = [
    (copy "layout a".bytes, "in: this isn't a compiled layout"),
    (compiled.encode(tables_of([])) + [0], "in: the compiled layout is damaged"),
    (compiled.encode(tables_of([], "iI ıI")), "in: the compiled layout contradicts itself"),
    (compiled.encode(tables_of([], "", clashing)), "in: the compiled layout contradicts itself"),
    (compiled.encode(tables_of(["i"], required: "iı")), "layout test can't type ı"),
    (
      compiled.encode(tables_of(["i a"], required: "iai")),
      "in: the compiled layout requires i twice",
    ),
  ]
  with_tool(() => {
    expect run_command("{command} in") == failure(2, "in: no such file or folder")
    for (contents, message) in files {
      write_file("in", contents)
      expect run_command("{command} in") == failure(1, message)
    }
  })
}

test "a decompiled layout needs no parents, and compiles to the same file" with scenarios {
  arrangement = each("q", "f")
  with_tool(() => {
    compile_turkish(arrangement)
    write_file("flat", run_command("decompile {arrangement}.klay").stdout)
    expect run_command("compile flat -o again") == CommandResult {}
    expect read_file_bytes("again") == read_file_bytes("{arrangement}.klay")
  })
}

test "a character that can't be seen is refused, and doesn't shift a key's levels" with scenarios {
  (char, code) = each(
    ('\u{a0}', "U+00A0"),
    ('\u{200b}', "U+200B"),
    ('\u{2800}', "U+2800"),
    ('\u{fffc}', "U+FFFC"),
    ('\u{1d159}', "U+1D159"),
  )
  with_tool(() => {
    write_file("mine", "layout mine extends turkish-q\nrequire ə\nkey C03 same same {char} ə\n")
    expect run_command("compile {turkish} mine -l mine -o out")
      == failure(1, "mine:3: {code} can't be seen: remove it, or write it as its code")
    expect read_file_bytes("out") is none
  })
}

test "a table that has blank symbols loads, and they're printed as their codes" with scenarios {
  text = """
    layout base

    require U+2800 U+FFFC U+1D159

    key space U+0020 U+2800 U+FFFC U+1D159
    """
  rows: List<Text> = ["U+2800\tshift+space", "U+FFFC\taltgr+space", "U+1D159\tshift+altgr+space"]
  with_tool(() => {
    write_file("a", text)
    expect run_command("compile a -o out") == CommandResult {}
    expect run_command("ways out") == printing(rows)
    expect run_command("decompile out") == printing([text])
    expect run_command("lesson out --steps", input: "\u{2800}") == printing([rows[0], ""])
    expect run_command("lesson out --only space", input: "\u{fffc}")
      == refusing(["line 1, column 1: can't yet type U+FFFC, 1 in all"])
    expect run_command("replay out shift+space") == printing(["\u{2800}"])
  })
}

test "comments, tabs, codes, a byte-order mark and combining accents are read" with scenarios {
  lines = [
    "\u{feff}layout school // no\u{a0}break, zero\u{200b}width",
    "require U+00A0 s\u{327}",
    "key space U+0020 U+0020 U+00A0",
    "key C10\ts\u{327} Ş",
  ]
  with_tool(() => {
    write_file("a", lines.join("\n"))
    expect run_command("compile a -o out") == warning([no_pair("school", "`pair ş Ş`")])
    expect run_command("ways out") == printing(["U+00A0\taltgr+space", "ş\tC10"])
  })
}

const school = """
  layout school
  require a A i İ ı I
  key E01 1 ! >
  key E02 2 '
  key E03 3 dead:^
  key D04 r R
  key D08 ı I
  key C01 a A
  key C03 d D
  key C08 k K
  key C09 l L
  key C10 ş Ş
  key C11 i İ
  key B00 < >
  key B10 . :
  key space U+0020 U+0020
  pair a A
  pair d D
  pair k K
  pair l L
  pair r R
  pair ş Ş
  pair i İ
  pair ı I
  sequence dead:^ U+0020 -> ^
  sequence dead:^ a -> â
  sequence dead:^ A -> Â
  """

test "a lesson has a line of keystrokes for each line of its text" with scenarios {
  with_compiled(school, () => {
    expect run_command("lesson a.klay", input: "Ali\nAK\nILIK İKİ\n\nKAR da DAL!\nÂLÂ\n")
      == printing([
        "shift+C01 C09 C11",
        "shift+C01 shift+C08",
        "caps D08 C09 D08 C08 space C11 C08 C11 caps",
        "",
        "caps C08 C01 D04 caps space C03 C01 space caps C03 C01 C09 caps shift+E01",
        "shift+E03 caps C01 C09 shift+E03 C01 caps",
      ])
    expect run_command("lesson a.klay", input: "") == CommandResult {}
  })
}

test "a lesson may have a byte-order mark, CR LF and combining accents" with scenarios {
  text = "\u{feff}kas\u{327} ka\u{302}r\r\n^k > 3"
  with_compiled(school, () => {
    write_file("text.txt", text)
    expected = printing([
      "C08 C01 C10 space C08 shift+E03 C01 D04",
      "shift+E03 space C08 space shift+B00 space E03",
    ])
    expect run_command("lesson a.klay text.txt", input: "a") == expected
    expect run_command("lesson a.klay", input: text) == expected
  })
}

test "a lesson reads a letter's two accents in either order, as one column" with scenarios {
  base = "layout base\nkey D01 r\u{304}\u{323}\nkey D04 r R\nkey C01 a A â\npair a A\npair r R"
  with_tool(() => {
    write_file("a", "{base}\nlayout school extends base\nkey C02 Â")
    expect run_command("compile a -o out") == warning([no_pair("school", "`pair â Â`")])
    expect run_command("lesson out --steps", input: "r\u{304}\u{323}ar\u{323}\u{304}r\n")
      == printing(["ṝ\tD01", "a\tC01", "ṝ\tD01", "r\tD04", ""])
    expect run_command("lesson out", input: "r\u{304}\u{323}x")
      == refusing(["line 1, column 2: can't type x (U+0078), 1 in all"])
  })
}

test "a lesson uses only the keys that are listed" with scenarios {
  with_compiled(school, () => {
    expect run_command("lesson a.klay --only c01-C11,space,CAPS", input: "Kaş al\nİKİ\n")
      == printing(["caps C08 caps C01 C10 space C01 C09", "caps C11 C08 C11 caps"])
  })
}

test "each character that can't be typed is named once, and no line is printed" with scenarios {
  with_compiled(school, () => {
    expect run_command("lesson a.klay", input: "kar\nKas\u{327}’a\tAli’dir\n") == refusing([
      "line 2, column 4: can't type ’ (U+2019), 2 in all",
      "line 2, column 6: can't type U+0009, 1 in all",
    ])
    expect run_command("lesson a.klay", input: "\u{feff}\u{212a}\r\n\nd\u{302}😀\u{212a}\r")
      == refusing([
        "line 1, column 1: can't type \u{212a} (U+212A), 2 in all",
        "line 3, column 2: can't type U+0302, 1 in all",
        "line 3, column 3: can't type 😀 (U+1F600), 1 in all",
        "line 3, column 5: can't type U+000D, 1 in all",
      ])
  })
}

test "a character that needs a key that isn't listed can't yet be typed" with scenarios {
  with_compiled(school, () => {
    expect run_command("lesson a.klay --only C01-C11,D04,E03,caps", input: "al\nkâr\n")
      == refusing(["line 2, column 2: can't yet type â (U+00E2), 1 in all"])
    expect run_command("lesson a.klay --only C01", input: "a xA\nxx ") == refusing([
      "line 1, column 2: can't yet type U+0020, 2 in all",
      "line 1, column 3: can't type x (U+0078), 3 in all",
      "line 1, column 4: can't yet type A (U+0041), 1 in all",
    ])
  })
}

test "a wrong list of keys, or a text that can't be read, stops a lesson" with scenarios {
  with_compiled(school, () => {
    expected = "isn't a key, a range within a row such as C01-C11, shift, altgr or caps"
    expect run_command("lesson a.klay --only C01-D04", input: "al\n")
      == failure(2, "--only: `C01-D04` {expected}")
    expect run_command("lesson a.klay --only=", input: "al\n")
      == failure(2, "--only: `` {expected}")
    expect run_command("lesson a.klay missing") == failure(2, "missing: no such file or folder")

    write_file("old.txt", concat(["al\nka", [0xfe]]))
    expect run_command("lesson a.klay old.txt") == failure(2, "old.txt: the text isn't UTF-8")
  })
}

test "a worksheet has a row for each character, and an empty one after each line" with scenarios {
  with_compiled(school, () => {
    expect run_command("lesson a.klay --steps", input: "ÂLİ a\n\nı\n") == printing([
      "Â\tshift+E03 caps C01",
      "L\tC09",
      "İ\tC11 caps",
      "U+0020\tspace",
      "a\tC01",
      "",
      "",
      "ı\tD08",
      "",
    ])

    expect run_command("lesson a.klay --steps --only C01,caps", input: "aAaA")
      == printing(["a\tC01", "A\tcaps C01 caps", "a\tC01", "A\tcaps C01 caps", ""])
    expect run_command("lesson a.klay --steps", input: "a\nx")
      == refusing(["line 2, column 1: can't type x (U+0078), 1 in all"])
  })
}

const maths = """
  layout school
  key E02 2
  key E03 3 dead:^
  key E04 4 +
  key E07 7 /
  key D03 e E
  key D04 r R
  key D12 ü Ü dead:~
  key C01 a A
  key C02 s S
  key C03 d D
  key C08 k K
  key C09 l L
  key B02 x X
  key space U+0020 U+0020
  pair a A
  pair d D
  pair e E
  pair k K
  pair l L
  pair r R
  pair s S
  pair ü Ü
  pair x X
  sequence dead:^ U+0020 -> ^
  sequence dead:~ U+0020 -> ~
  sequence dead:^ a -> â
  sequence dead:^ A -> Â
  """

test "a quick lesson goes straight on after a lone accent" with scenarios {
  with_compiled(maths, () => {
    expect run_command("lesson a.klay --quick", input: "x^2\n2^3 + 3^2\n~/ders\n") == printing([
      "B02 shift+E03 E02",
      "E02 shift+E03 E03 space shift+E04 space E03 shift+E03 E02",
      "altgr+D12 shift+E07 C03 D03 D04 C02",
    ])
    expect run_command("lesson a.klay", input: "x^2\n~/ders\n")
      == printing(["B02 shift+E03 space E02", "altgr+D12 space shift+E07 C03 D03 D04 C02"])
    expect run_command("lesson --help").stdout.contains("--quick")
  })
}

test "a quick lesson keeps caps lock, the spaces between words and accented letters"
    with scenarios {
  with_compiled(maths, () => {
    expect run_command("lesson a.klay --quick", input: "kâr ~2^7\n\nal ek\n") == printing([
      "C08 shift+E03 C01 D04 space altgr+D12 E02 shift+E03 E07",
      "",
      "C01 C09 space D03 C08",
    ])
    expect run_command("lesson a.klay --quick", input: "AKS^KARE\n2^KARE\n") == printing([
      "caps C01 C08 C02 shift+E03 C08 C01 D04 D03 caps",
      "E02 shift+E03 caps C08 C01 D04 D03 caps",
    ])
  })
}

test "a quick worksheet has the same rows, less the space bars that are left out" with scenarios {
  with_compiled(maths, () => {
    expect run_command("lesson a.klay --quick --steps", input: "x^2\n~KAR â\n") == printing([
      "x\tB02", "^\tshift+E03", "2\tE02", "", "~\taltgr+D12", "K\tcaps C08", "A\tC01",
      "R\tD04 caps", "U+0020\tspace", "â\tshift+E03 C01", "",
    ])
    expect run_command("lesson a.klay --quick --steps", input: "^a~^ ^") == printing([
      "^\tshift+E03 space", "a\tC01", "~\taltgr+D12", "^\tshift+E03 space", "U+0020\tspace",
      "^\tshift+E03 space", "",
    ])
  })
}

test "a quick lesson still needs the space bar to be listed" with scenarios {
  with_compiled(maths, () => {
    write_file("drill.txt", "x^2+x^3\r\n")
    expect run_command("lesson a.klay drill.txt --only E02-E04,B02,shift,space --quick")
      == printing(["B02 shift+E03 E02 shift+E04 B02 shift+E03 E03"])
    expect run_command("lesson a.klay --quick --only E02-E04,B02,shift", input: "x^2+x^3\n")
      == refusing(["line 1, column 2: can't yet type ^ (U+005E), 2 in all"])
  })
}

const parent_and_child = """
  layout base
  require a A
  key E02 2
  key E03 3 dead:^
  key C01 a A @
  key C11 i
  key space U+0020
  pair a A
  sequence dead:^ U+0020 -> ^
  sequence dead:^ a -> â

  layout school extends base
  require İ Î ı a U+0020
  key D08 ı I
  key C01 same same none æ
  pair i İ
  pair ı I
  sequence dead:^ i -> î
  sequence dead:^ İ -> Î

  """

const flattened = """
  layout school

  require a A İ Î ı U+0020

  key E02 2
  key E03 3 dead:^
  key D08 ı I
  key C01 a A none æ
  key C11 i
  key space U+0020

  pair a A
  pair i İ
  pair ı I

  sequence dead:^ U+0020 -> ^
  sequence dead:^ a -> â
  sequence dead:^ i -> î
  sequence dead:^ İ -> Î
  """

test "a table outlasts two faulty children, and then serves every command" with scenarios {
  with_compiled(parent_and_child, () => {
    write_file("b.layout", "layout annex extends school\nkey D08 none none\nkey E03 same ^\n")
    expect run_command("compile a.layout b.layout -o a.klay")
      == failure(1, "layout annex can't type Î ı")

    write_file("c.layout", "layout annex extends school\nsequence dead:^ a a -> å\n")
    clash = "sequence dead:^ a is complete, but is also the beginning of dead:^ a a at c.layout:2"
    expect run_command("compile a.layout c.layout -o a.klay") == failure(1, "a.layout:10: {clash}")

    expect run_command("decompile a.klay") == printing([flattened])
    expect run_command("ways a.klay") == printing([
      "a\tC01",
      "A\tshift+C01",
      "İ\tcaps C11 caps",
      "Î\tshift+E03 caps C11 caps",
      "ı\tD08",
      "U+0020\tspace",
    ])

    lines = "caps C11 D08 shift+E03\nshift+E03 altgr+C01 C11 shift+E03 E02\nC01 q\nC01\n"
    message = "line 3: `q` isn't a keystroke, such as D01, shift+altgr+D01, space or caps"
    expect run_command("replay a.klay", input: lines) == CommandResult {
      exit_code: 1,
      stdout: "İI\nî^2\n",
      stderr: "keylay: warning: line 1: dead:^ is still waiting for a key\nkeylay: {message}\n",
    }

    expect run_command("lesson a.klay --quick", input: "2^a ^2\n^ ^İ^\n") == printing([
      "E02 shift+E03 space C01 space shift+E03 E02",
      "shift+E03 space space shift+E03 space caps C11 caps shift+E03 space",
    ])
    expect run_command("ways a.layout") == failure(1, "a.layout: this isn't a compiled layout")
  })
}
