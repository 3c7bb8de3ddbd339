// The `lesson` command, with `--only` and `--steps`.
import server/scenarios { CommandResult, run_command, write_file }
import ./tool { failure, no_pair, printing, refusing, warning, with_compiled, with_tool }

const school = """
  layout school
  require a A i İ ı I
  key E01 1 ! >
  key E02 2 '
  key E03 3 dead:^
  key D04 r R
  key D08 ı I
  key C01 a A
  key C03 d D
  key C08 k K
  key C09 l L
  key C10 ş Ş
  key C11 i İ
  key B00 < >
  key B10 . :
  key space U+0020 U+0020
  pair a A
  pair d D
  pair k K
  pair l L
  pair r R
  pair ş Ş
  pair i İ
  pair ı I
  sequence dead:^ U+0020 -> ^
  sequence dead:^ a -> â
  sequence dead:^ A -> Â
  """

test "a lesson has a line of keystrokes for each line of its text" with scenarios {
  with_compiled(school, () => {
    expect run_command("lesson a.klay", input: "Ali\nAK\nILIK İKİ\n\nKAR da DAL!\nÂLÂ\n")
      == printing([
        "shift+C01 C09 C11",
        "shift+C01 shift+C08",
        "caps D08 C09 D08 C08 space C11 C08 C11 caps",
        "",
        "caps C08 C01 D04 caps space C03 C01 space caps C03 C01 C09 caps shift+E01",
        "shift+E03 caps C01 C09 shift+E03 C01 caps",
      ])
    expect run_command("lesson a.klay", input: "") == CommandResult {}
  })
}

test "a lesson may have a byte-order mark, CR LF and combining accents" with scenarios {
  text = "\u{feff}kas\u{327} ka\u{302}r\r\n^k > 3"
  with_compiled(school, () => {
    write_file("text.txt", text)
    expected = printing([
      "C08 C01 C10 space C08 shift+E03 C01 D04",
      "shift+E03 space C08 space shift+B00 space E03",
    ])
    expect run_command("lesson a.klay text.txt", input: "a") == expected
    expect run_command("lesson a.klay", input: text) == expected
  })
}

test "a lesson reads a letter's two accents in either order, as one column" with scenarios {
  base = "layout base\nkey D01 r\u{304}\u{323}\nkey D04 r R\nkey C01 a A â\npair a A\npair r R"
  with_tool(() => {
    write_file("a", "{base}\nlayout school extends base\nkey C02 Â")
    expect run_command("compile a -o out") == warning([no_pair("school", "`pair â Â`")])
    expect run_command("lesson out --steps", input: "r\u{304}\u{323}ar\u{323}\u{304}r\n")
      == printing(["ṝ\tD01", "a\tC01", "ṝ\tD01", "r\tD04", ""])
    expect run_command("lesson out", input: "r\u{304}\u{323}x")
      == refusing(["line 1, column 2: can't type x (U+0078), 1 in all"])
  })
}

test "a lesson uses only the keys that are listed" with scenarios {
  with_compiled(school, () => {
    expect run_command("lesson a.klay --only c01-C11,space,CAPS", input: "Kaş al\nİKİ\n")
      == printing(["caps C08 caps C01 C10 space C01 C09", "caps C11 C08 C11 caps"])
  })
}

test "each character that can't be typed is named once, and no line is printed" with scenarios {
  with_compiled(school, () => {
    expect run_command("lesson a.klay", input: "kar\nKas\u{327}’a\tAli’dir\n") == refusing([
      "line 2, column 4: can't type ’ (U+2019), 2 in all",
      "line 2, column 6: can't type U+0009, 1 in all",
    ])
    expect run_command("lesson a.klay", input: "\u{feff}\u{212a}\r\n\nd\u{302}😀\u{212a}\r")
      == refusing([
        "line 1, column 1: can't type \u{212a} (U+212A), 2 in all",
        "line 3, column 2: can't type U+0302, 1 in all",
        "line 3, column 3: can't type 😀 (U+1F600), 1 in all",
        "line 3, column 5: can't type U+000D, 1 in all",
      ])
  })
}

test "a character that needs a key that isn't listed can't yet be typed" with scenarios {
  with_compiled(school, () => {
    expect run_command("lesson a.klay --only C01-C11,D04,E03,caps", input: "al\nkâr\n")
      == refusing(["line 2, column 2: can't yet type â (U+00E2), 1 in all"])
    expect run_command("lesson a.klay --only C01", input: "a xA\nxx ") == refusing([
      "line 1, column 2: can't yet type U+0020, 2 in all",
      "line 1, column 3: can't type x (U+0078), 3 in all",
      "line 1, column 4: can't yet type A (U+0041), 1 in all",
    ])
  })
}

test "a wrong list of keys, or a text that can't be read, stops a lesson" with scenarios {
  with_compiled(school, () => {
    expected = "isn't a key, a range within a row such as C01-C11, shift, altgr or caps"
    expect run_command("lesson a.klay --only C01-D04", input: "al\n")
      == failure(2, "--only: `C01-D04` {expected}")
    expect run_command("lesson a.klay --only=", input: "al\n")
      == failure(2, "--only: `` {expected}")
    expect run_command("lesson a.klay missing") == failure(2, "missing: no such file or folder")

    write_file("old.txt", concat(["al\nka", [0xfe]]))
    expect run_command("lesson a.klay old.txt") == failure(2, "old.txt: the text isn't UTF-8")
  })
}

test "a worksheet has a row for each character, and an empty one after each line" with scenarios {
  with_compiled(school, () => {
    expect run_command("lesson a.klay --steps", input: "ÂLİ a\n\nı\n") == printing([
      "Â\tshift+E03 caps C01",
      "L\tC09",
      "İ\tC11 caps",
      "U+0020\tspace",
      "a\tC01",
      "",
      "",
      "ı\tD08",
      "",
    ])

    expect run_command("lesson a.klay --steps --only C01,caps", input: "aAaA")
      == printing(["a\tC01", "A\tcaps C01 caps", "a\tC01", "A\tcaps C01 caps", ""])
    expect run_command("lesson a.klay --steps", input: "a\nx")
      == refusing(["line 2, column 1: can't type x (U+0078), 1 in all"])
  })
}
