// Pairs that join a dotted i with a dotless one. The warnings about i are in warnings.tests.
import server/scenarios { CommandResult, read_file_bytes, run_command, write_file }
import ../compiled
import ../helpers { tables_of }
import ./tool { failure, printing, turkish, with_tool }

const turkish_needs = "Turkish needs `pair i İ` and `pair ı I`"

test "a dotted i may be paired with a dotless one only if neither ı nor İ is required"
    with scenarios {
  (lines, refused_pair, typed) = each(
    ("pair i I\nrequire i I", "", "I"),
    ("pair i İ\npair ı I\nrequire ı İ", "", "İ"),
    ("pair i I\nrequire ı", "i I", ""),
    ("pair ı İ\nrequire İ", "ı İ", ""),
    ("pair I i\nrequire İ", "I i", ""),
    ("pair İ ı\nrequire ı", "İ ı", ""),
  )
  with_tool(() => {
    write_file("mine", "layout mine\nkey D01 i I ı İ\n{lines}")
    if refused_pair.is_empty() {
      expect run_command("compile mine -o out") == CommandResult {}
      expect run_command("replay out caps D01") == printing(["{typed}"])
    } else {
      expect run_command("compile mine -o out")
        == failure(1, "mine:1: layout mine has `pair {refused_pair}`, but {turkish_needs}")
    }
  })
}

test "a layout that requires neither ı nor İ may pair i with I" with scenarios {
  with_tool(() => {
    write_file("a", "layout german\nrequire i I\nkey D08 i I ı İ\npair i I\n")
    expect run_command("compile a -o out") == CommandResult {}
    expect run_command("replay out D08 caps D08 altgr+D08 shift+altgr+D08") == printing(["iIıİ"])
  })
}

test "a Turkish layout that pairs i with I is refused, and no table is written" with scenarios {
  with_tool(() => {
    write_file("mine", "layout mine extends turkish-q\npair i I")
    expect run_command("compile {turkish} mine -l mine -o out")
      == failure(1, "mine:1: layout mine has `pair i I`, but {turkish_needs}")
    expect read_file_bytes("out") is none
  })
}

test "a pair that confuses the two kinds of i is refused, whichever was inherited" with scenarios {
  keys = "key C11 i İ\nkey D08 ı I"
  (inherited, own, place, pair) = each(
    ("pair i I", "require i İ ı I", "a:5", "i I"),
    ("require İ\npair i İ\npair ı I", "pair İ ı", "a:7", "İ ı"),
  )
  with_tool(() => {
    write_file("a", "layout base\n{keys}\n{inherited}\nlayout school extends base\n{own}\n")
    expect run_command("compile a -o out")
      == failure(1, "{place}: layout school has `pair {pair}`, but {turkish_needs}")
    expect read_file_bytes("out") is none
  })
}

test "a compiled file that confuses the two kinds of i is refused" with scenarios {
  command = each("replay", "ways", "decompile", "lesson")
  with_tool(() => {
    write_file("in", compiled.encode(tables_of(["i İ", "ı I"], "iI", required: "ı")))
    expect run_command("{command} in")
      == failure(1, "in: the compiled layout has `pair i I`, but {turkish_needs}")
  })
}

test "if ı or İ is required, caps lock gets every i right, or the compiler says why not"
    with scenarios {
  letters = ['i', 'İ', 'ı', 'I', 'a']
  (one, other) = (letters[each(0..5)], letters[each(0..5)])
  own = if one == other { "" } else { "pair {one} {other}" }
  inherited = each("", "pair i I", "pair i İ", "pair I ı", "pair İ i\npair ı I")
  required = each('ı', 'İ')
  with_tool(() => {
    write_file("a", "layout base\nkey D01 i İ ı I\nrequire {required}\n{inherited}")
    write_file("b", "layout mine extends base\n{own}")
    outcome = run_command("compile a b -o out")
    if outcome.exit_code != 0 {
      expect outcome.exit_code == 1 and outcome.stderr.ends_with("{turkish_needs}\n")
      expect read_file_bytes("out") is none
      return
    }

    typed = run_command("replay out caps D01 shift+D01 altgr+D01 shift+altgr+D01").stdout
    expect not typed.char_list()[..2].any(char => char is 'ı' | 'I')
    expect not typed.char_list()[2..].any(char => char is 'i' | 'İ')
    expect outcome.stderr.is_empty() == (typed == "İiIı\n")
    expect outcome.stderr.contains("`pair i İ`") == not typed.starts_with("İi")
    expect outcome.stderr.contains("`pair ı I`") == not typed.ends_with("Iı\n")
  })
}
