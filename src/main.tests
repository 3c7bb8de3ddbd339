// These tests run the real main on a simulated machine.
import server/scenarios { CommandResult, run_command, write_file }
import ./end_to_end/tool { failure, no_pair, printing, refusing, warning, with_compiled, with_tool }

const school = """
  layout school
  require a A i İ ı I
  key E01 1 ! >
  key E02 2 '
  key E03 3 dead:^
  key D04 r R
  key D08 ı I
  key C01 a A
  key C03 d D
  key C08 k K
  key C09 l L
  key C10 ş Ş
  key C11 i İ
  key B00 < >
  key B10 . :
  key space U+0020 U+0020
  pair a A
  pair d D
  pair k K
  pair l L
  pair r R
  pair ş Ş
  pair i İ
  pair ı I
  sequence dead:^ U+0020 -> ^
  sequence dead:^ a -> â
  sequence dead:^ A -> Â
  """

test "a lesson has a line of keystrokes for each line of its text" with scenarios {
  with_compiled(school, () => {
    expect run_command("lesson a.klay", input: "Ali\nAK\nILIK İKİ\n\nKAR da DAL!\nÂLÂ\n")
      == printing([
        "shift+C01 C09 C11",
        "shift+C01 shift+C08",
        "caps D08 C09 D08 C08 space C11 C08 C11 caps",
        "",
        "caps C08 C01 D04 caps space C03 C01 space caps C03 C01 C09 caps shift+E01",
        "shift+E03 caps C01 C09 shift+E03 C01 caps",
      ])
    expect run_command("lesson a.klay", input: "") == CommandResult {}
  })
}

test "a lesson may have a byte-order mark, CR LF and combining accents" with scenarios {
  text = "\u{feff}kas\u{327} ka\u{302}r\r\n^k > 3"
  with_compiled(school, () => {
    write_file("text.txt", text)
    expected = printing([
      "C08 C01 C10 space C08 shift+E03 C01 D04",
      "shift+E03 space C08 space shift+B00 space E03",
    ])
    expect run_command("lesson a.klay text.txt", input: "a") == expected
    expect run_command("lesson a.klay", input: text) == expected
  })
}

test "a lesson reads a letter's two accents in either order, as one column" with scenarios {
  base = "layout base\nkey D01 r\u{304}\u{323}\nkey D04 r R\nkey C01 a A â\npair a A\npair r R"
  with_tool(() => {
    write_file("a", "{base}\nlayout school extends base\nkey C02 Â")
    expect run_command("compile a -o out") == warning([no_pair("school", "`pair â Â`")])
    expect run_command("lesson out --steps", input: "r\u{304}\u{323}ar\u{323}\u{304}r\n")
      == printing(["ṝ\tD01", "a\tC01", "ṝ\tD01", "r\tD04", ""])
    expect run_command("lesson out", input: "r\u{304}\u{323}x")
      == refusing(["line 1, column 2: can't type x (U+0078), 1 in all"])
  })
}

test "a lesson uses only the keys that are listed" with scenarios {
  with_compiled(school, () => {
    expect run_command("lesson a.klay --only c01-C11,space,CAPS", input: "Kaş al\nİKİ\n")
      == printing(["caps C08 caps C01 C10 space C01 C09", "caps C11 C08 C11 caps"])
  })
}

test "each character that can't be typed is named once, and no line is printed" with scenarios {
  with_compiled(school, () => {
    expect run_command("lesson a.klay", input: "kar\nKas\u{327}’a\tAli’dir\n") == refusing([
      "line 2, column 4: can't type ’ (U+2019), 2 in all",
      "line 2, column 6: can't type U+0009, 1 in all",
    ])
    expect run_command("lesson a.klay", input: "\u{feff}\u{212a}\r\n\nd\u{302}😀\u{212a}\r")
      == refusing([
        "line 1, column 1: can't type \u{212a} (U+212A), 2 in all",
        "line 3, column 2: can't type U+0302, 1 in all",
        "line 3, column 3: can't type 😀 (U+1F600), 1 in all",
        "line 3, column 5: can't type U+000D, 1 in all",
      ])
  })
}

test "a character that needs a key that isn't listed can't yet be typed" with scenarios {
  with_compiled(school, () => {
    expect run_command("lesson a.klay --only C01-C11,D04,E03,caps", input: "al\nkâr\n")
      == refusing(["line 2, column 2: can't yet type â (U+00E2), 1 in all"])
    expect run_command("lesson a.klay --only C01", input: "a xA\nxx ") == refusing([
      "line 1, column 2: can't yet type U+0020, 2 in all",
      "line 1, column 3: can't type x (U+0078), 3 in all",
      "line 1, column 4: can't yet type A (U+0041), 1 in all",
    ])
  })
}

test "a wrong list of keys, or a text that can't be read, stops a lesson" with scenarios {
  with_compiled(school, () => {
    expected = "isn't a key, a range within a row such as C01-C11, shift, altgr or caps"
    expect run_command("lesson a.klay --only C01-D04", input: "al\n")
      == failure(2, "--only: `C01-D04` {expected}")
    expect run_command("lesson a.klay --only=", input: "al\n")
      == failure(2, "--only: `` {expected}")
    expect run_command("lesson a.klay missing") == failure(2, "missing: no such file or folder")

    write_file("old.txt", concat(["al\nka", [0xfe]]))
    expect run_command("lesson a.klay old.txt") == failure(2, "old.txt: the text isn't UTF-8")
  })
}

test "a worksheet has a row for each character, and an empty one after each line" with scenarios {
  with_compiled(school, () => {
    expect run_command("lesson a.klay --steps", input: "ÂLİ a\n\nı\n") == printing([
      "Â\tshift+E03 caps C01",
      "L\tC09",
      "İ\tC11 caps",
      "U+0020\tspace",
      "a\tC01",
      "",
      "",
      "ı\tD08",
      "",
    ])

    expect run_command("lesson a.klay --steps --only C01,caps", input: "aAaA")
      == printing(["a\tC01", "A\tcaps C01 caps", "a\tC01", "A\tcaps C01 caps", ""])
    expect run_command("lesson a.klay --steps", input: "a\nx")
      == refusing(["line 2, column 1: can't type x (U+0078), 1 in all"])
  })
}

const maths = """
  layout school
  key E02 2
  key E03 3 dead:^
  key E04 4 +
  key E07 7 /
  key D03 e E
  key D04 r R
  key D12 ü Ü dead:~
  key C01 a A
  key C02 s S
  key C03 d D
  key C08 k K
  key C09 l L
  key B02 x X
  key space U+0020 U+0020
  pair a A
  pair d D
  pair e E
  pair k K
  pair l L
  pair r R
  pair s S
  pair ü Ü
  pair x X
  sequence dead:^ U+0020 -> ^
  sequence dead:~ U+0020 -> ~
  sequence dead:^ a -> â
  sequence dead:^ A -> Â
  """

test "a quick lesson goes straight on after a lone accent" with scenarios {
  with_compiled(maths, () => {
    expect run_command("lesson a.klay --quick", input: "x^2\n2^3 + 3^2\n~/ders\n") == printing([
      "B02 shift+E03 E02",
      "E02 shift+E03 E03 space shift+E04 space E03 shift+E03 E02",
      "altgr+D12 shift+E07 C03 D03 D04 C02",
    ])
    expect run_command("lesson a.klay", input: "x^2\n~/ders\n")
      == printing(["B02 shift+E03 space E02", "altgr+D12 space shift+E07 C03 D03 D04 C02"])
    expect run_command("lesson --help").stdout.contains("--quick")
  })
}

test "a quick lesson keeps caps lock, the spaces between words and accented letters"
    with scenarios {
  with_compiled(maths, () => {
    expect run_command("lesson a.klay --quick", input: "kâr ~2^7\n\nal ek\n") == printing([
      "C08 shift+E03 C01 D04 space altgr+D12 E02 shift+E03 E07",
      "",
      "C01 C09 space D03 C08",
    ])
    expect run_command("lesson a.klay --quick", input: "AKS^KARE\n2^KARE\n") == printing([
      "caps C01 C08 C02 shift+E03 C08 C01 D04 D03 caps",
      "E02 shift+E03 caps C08 C01 D04 D03 caps",
    ])
  })
}

test "a quick worksheet has the same rows, less the space bars that are left out" with scenarios {
  with_compiled(maths, () => {
    expect run_command("lesson a.klay --quick --steps", input: "x^2\n~KAR â\n") == printing([
      "x\tB02", "^\tshift+E03", "2\tE02", "", "~\taltgr+D12", "K\tcaps C08", "A\tC01",
      "R\tD04 caps", "U+0020\tspace", "â\tshift+E03 C01", "",
    ])
    expect run_command("lesson a.klay --quick --steps", input: "^a~^ ^") == printing([
      "^\tshift+E03 space", "a\tC01", "~\taltgr+D12", "^\tshift+E03 space", "U+0020\tspace",
      "^\tshift+E03 space", "",
    ])
  })
}

test "a quick lesson still needs the space bar to be listed" with scenarios {
  with_compiled(maths, () => {
    write_file("drill.txt", "x^2+x^3\r\n")
    expect run_command("lesson a.klay drill.txt --only E02-E04,B02,shift,space --quick")
      == printing(["B02 shift+E03 E02 shift+E04 B02 shift+E03 E03"])
    expect run_command("lesson a.klay --quick --only E02-E04,B02,shift", input: "x^2+x^3\n")
      == refusing(["line 1, column 2: can't yet type ^ (U+005E), 2 in all"])
  })
}

const parent_and_child = """
  layout base
  require a A
  key E02 2
  key E03 3 dead:^
  key C01 a A @
  key C11 i
  key space U+0020
  pair a A
  sequence dead:^ U+0020 -> ^
  sequence dead:^ a -> â

  layout school extends base
  require İ Î ı a U+0020
  key D08 ı I
  key C01 same same none æ
  pair i İ
  pair ı I
  sequence dead:^ i -> î
  sequence dead:^ İ -> Î

  """

const flattened = """
  layout school

  require a A İ Î ı U+0020

  key E02 2
  key E03 3 dead:^
  key D08 ı I
  key C01 a A none æ
  key C11 i
  key space U+0020

  pair a A
  pair i İ
  pair ı I

  sequence dead:^ U+0020 -> ^
  sequence dead:^ a -> â
  sequence dead:^ i -> î
  sequence dead:^ İ -> Î
  """

test "a table outlasts two faulty children, and then serves every command" with scenarios {
  with_compiled(parent_and_child, () => {
    write_file("b.layout", "layout annex extends school\nkey D08 none none\nkey E03 same ^\n")
    expect run_command("compile a.layout b.layout -o a.klay")
      == failure(1, "layout annex can't type Î ı")

    write_file("c.layout", "layout annex extends school\nsequence dead:^ a a -> å\n")
    clash = "sequence dead:^ a is complete, but is also the beginning of dead:^ a a at c.layout:2"
    expect run_command("compile a.layout c.layout -o a.klay") == failure(1, "a.layout:10: {clash}")

    expect run_command("decompile a.klay") == printing([flattened])
    expect run_command("ways a.klay") == printing([
      "a\tC01",
      "A\tshift+C01",
      "İ\tcaps C11 caps",
      "Î\tshift+E03 caps C11 caps",
      "ı\tD08",
      "U+0020\tspace",
    ])

    lines = "caps C11 D08 shift+E03\nshift+E03 altgr+C01 C11 shift+E03 E02\nC01 q\nC01\n"
    message = "line 3: `q` isn't a keystroke, such as D01, shift+altgr+D01, space or caps"
    expect run_command("replay a.klay", input: lines) == CommandResult {
      exit_code: 1,
      stdout: "İI\nî^2\n",
      stderr: "keylay: warning: line 1: dead:^ is still waiting for a key\nkeylay: {message}\n",
    }

    expect run_command("lesson a.klay --quick", input: "2^a ^2\n^ ^İ^\n") == printing([
      "E02 shift+E03 space C01 space shift+E03 E02",
      "shift+E03 space space shift+E03 space caps C11 caps shift+E03 space",
    ])
    expect run_command("ways a.layout") == failure(1, "a.layout: this isn't a compiled layout")
  })
}
