// The `lesson` command with `--quick`.
import server/scenarios { run_command, write_file }
import ./tool { printing, refusing, with_compiled }

const maths = """
  layout school
  key E02 2
  key E03 3 dead:^
  key E04 4 +
  key E07 7 /
  key D03 e E
  key D04 r R
  key D12 ü Ü dead:~
  key C01 a A
  key C02 s S
  key C03 d D
  key C08 k K
  key C09 l L
  key B02 x X
  key space U+0020 U+0020
  pair a A
  pair d D
  pair e E
  pair k K
  pair l L
  pair r R
  pair s S
  pair ü Ü
  pair x X
  sequence dead:^ U+0020 -> ^
  sequence dead:~ U+0020 -> ~
  sequence dead:^ a -> â
  sequence dead:^ A -> Â
  """

test "a quick lesson goes straight on after a lone accent" with scenarios {
  with_compiled(maths, () => {
    expect run_command("lesson a.klay --quick", input: "x^2\n2^3 + 3^2\n~/ders\n") == printing([
      "B02 shift+E03 E02",
      "E02 shift+E03 E03 space shift+E04 space E03 shift+E03 E02",
      "altgr+D12 shift+E07 C03 D03 D04 C02",
    ])
    expect run_command("lesson a.klay", input: "x^2\n~/ders\n")
      == printing(["B02 shift+E03 space E02", "altgr+D12 space shift+E07 C03 D03 D04 C02"])
    expect run_command("lesson --help").stdout.contains("--quick")
  })
}

test "a quick lesson keeps caps lock, the spaces between words and accented letters"
    with scenarios {
  with_compiled(maths, () => {
    expect run_command("lesson a.klay --quick", input: "kâr ~2^7\n\nal ek\n") == printing([
      "C08 shift+E03 C01 D04 space altgr+D12 E02 shift+E03 E07",
      "",
      "C01 C09 space D03 C08",
    ])
    expect run_command("lesson a.klay --quick", input: "AKS^KARE\n2^KARE\n") == printing([
      "caps C01 C08 C02 shift+E03 C08 C01 D04 D03 caps",
      "E02 shift+E03 caps C08 C01 D04 D03 caps",
    ])
  })
}

test "a quick worksheet has the same rows, less the space bars that are left out" with scenarios {
  with_compiled(maths, () => {
    expect run_command("lesson a.klay --quick --steps", input: "x^2\n~KAR â\n") == printing([
      "x\tB02", "^\tshift+E03", "2\tE02", "", "~\taltgr+D12", "K\tcaps C08", "A\tC01",
      "R\tD04 caps", "U+0020\tspace", "â\tshift+E03 C01", "",
    ])
    expect run_command("lesson a.klay --quick --steps", input: "^a~^ ^") == printing([
      "^\tshift+E03 space", "a\tC01", "~\taltgr+D12", "^\tshift+E03 space", "U+0020\tspace",
      "^\tshift+E03 space", "",
    ])
  })
}

test "a quick lesson still needs the space bar to be listed" with scenarios {
  with_compiled(maths, () => {
    write_file("drill.txt", "x^2+x^3\r\n")
    expect run_command("lesson a.klay drill.txt --only E02-E04,B02,shift,space --quick")
      == printing(["B02 shift+E03 E02 shift+E04 B02 shift+E03 E03"])
    expect run_command("lesson a.klay --quick --only E02-E04,B02,shift", input: "x^2+x^3\n")
      == refusing(["line 1, column 2: can't yet type ^ (U+005E), 2 in all"])
  })
}
