// The layouts in layouts/.
import unicode
import server/scenarios { CommandResult, read_file_bytes, run_command, write_file }
import ../keys
import ../pairs
import ../symbols
import ./tool { compile_turkish, printing, turkish, turkish_tables, with_tool }

test "both Turkish arrangements compile, to about a kilobyte or less" with scenarios {
  with_tool(() => {
    for arrangement in ["q", "f"] {
      compile_turkish(arrangement)
      expect read_file_bytes("{arrangement}.klay") is some(file) and file.size <= 1200
    }
  })
}

test "the same keys type different words in the two arrangements" with scenarios {
  with_tool(() => {
    compile_turkish("q")
    compile_turkish("f")
    expect run_command("replay q.klay D01 D02 D03 D04 D05 D06") == printing(["qwerty"])
    expect run_command("replay f.klay D01 D02 D03 D04 D05 D06") == printing(["fgğıod"])
  })
}

test "the ways that are printed, joined up, type the whole alphabet" with scenarios {
  arrangement = each("q", "f")
  alphabet = "0123456789 .,abcçdefgğhıijklmnoöprsştuüvyzABCÇDEFGĞHIİJKLMNOÖPRSŞTUÜVYZâîûÂÎÛ"
  with_tool(() => {
    compile_turkish(arrangement)
    printed = run_command("ways {arrangement}.klay").stdout
    keystrokes = printed.lines().map(line => line.split('\t').list()[1]).join(" ")
    expect run_command("replay {arrangement}.klay", input: keystrokes) == printing(["{alphabet}"])
  })
}

test "the shipped layouts pair every letter that they require" with scenarios {
  arrangement = each("q", "f")
  with_tool(() => {
    compile_turkish(arrangement)
    tables = turkish_tables(arrangement)
    for small in tables.required.filter(unicode.is_lower) {
      capital = if small == 'i' { 'İ' } else { unicode.upper_char(small) }
      expect tables.pairs.has(pairs.Pair { small, capital })
    }
  })
}

test "caps lock keeps the dots right in both arrangements" with scenarios {
  (arrangement, dotless, dotted) = each(("q", "D08", "C11"), ("f", "D04", "C02"))
  both = "{dotless} {dotted} shift+{dotless} shift+{dotted}"
  with_tool(() => {
    compile_turkish(arrangement)
    expect run_command("replay {arrangement}.klay {both} space caps {both} shift+E03 {dotted}")
      == printing(["ıiIİ IİıiÎ"])
  })
}

test "under caps lock, the small letters' ways type the Turkish capitals" with scenarios {
  arrangement = each("q", "f")
  small = "abcçdefgğhıijklmnoöprsştuüvyzâîû"
  with_tool(() => {
    compile_turkish(arrangement)
    printed = run_command("ways {arrangement}.klay").stdout
    rows = printed.lines().map(line => line.split('\t').list())
    keystrokes = rows.filter(row => small.contains(row[0])).map(row => row[1]).join(" ")
    expect run_command("replay {arrangement}.klay caps {keystrokes}")
      == printing(["ABCÇDEFGĞHIİJKLMNOÖPRSŞTUÜVYZÂÎÛ"])
  })
}

test "in the shipped layouts, caps lock gives the Turkish capital of whatever an accent types"
    with scenarios {
  arrangement = each("q", "f")
  with_tool(() => {
    compile_turkish(arrangement)
    tables = turkish_tables(arrangement)
    var dead_keys = List<Text>(), letter_keys = List<Text>()
    for position, levels in tables.keys {
      for level in keys.Level.all {
        symbol = levels[Int(level)] else continue
        keystroke = keys.Keystroke.key(position, level).spelled()
        if symbol.is_dead { dead_keys.push(keystroke) }
        if level is :plain and unicode.is_lower(symbol.char) { letter_keys.push(keystroke) }
      }
    }

    expect dead_keys.size == 5 and letter_keys.size == 32
    line = dead_keys.flat_map(dead => letter_keys.map(letter => "{dead} {letter}")).join(" ")
    small = run_command("replay {arrangement}.klay", input: line).stdout
    expect run_command("replay {arrangement}.klay", input: "caps {line}").stdout
      == unicode.upper(small.replace("i", "İ"))
  })
}

test "in a child of Q or F, caps lock acts on a key that carries â, î or û" with scenarios {
  parent = each("turkish-q", "turkish-f")
  (small, capital) = each(('â', 'Â'), ('î', 'Î'), ('û', 'Û'))
  with_tool(() => {
    write_file("mine", "layout mine extends {parent}\nkey C01 same same {small} {capital}")
    expect run_command("compile {turkish} mine -l mine -o out") == CommandResult {}
    expect run_command("replay out caps C08 altgr+C01 D04")
      == printing([if parent == "turkish-q" { "K{capital}R" } else { "M{capital}I" }])
  })
}

test "Î is taught from the i key, and an accent and then I is typed as it looks" with scenarios {
  (arrangement, dotless, dotted) = each(("q", "D08", "C11"), ("f", "D04", "C02"))
  with_tool(() => {
    compile_turkish(arrangement)
    expect run_command("ways {arrangement}.klay").stdout.contains("\nÎ\tshift+E03 shift+{dotted}\n")
    expect run_command("replay {arrangement}.klay shift+E03 {dotless} caps shift+E03 {dotless}")
      == printing(["^ı^I"])
  })
}

test "a lesson types all 158 characters of Q, and its keystrokes replay as its text"
    with scenarios {
  with_tool(() => {
    compile_turkish("q")
    words = run_command("decompile q.klay").stdout.words().filter_map(symbols.parse_char)
    all = Set.of(words).keys().map(char => "{char}")
    expect all.size == 158

    text = "{all.join("")}\n{all.sorted().join("")}\n^x\n"
    outcome = run_command("lesson q.klay", input: text)
    expect outcome.stdout.ends_with("\nshift+E03 space B02\n")
    expect run_command("replay q.klay", input: outcome.stdout) == CommandResult { stdout: text }
  })
}

test "on Q and F, a quick lesson replays as its text, whatever follows an accent" with scenarios {
  arrangement = each("q", "f")
  with_tool(() => {
    compile_turkish(arrangement)
    table = "{arrangement}.klay"
    words = run_command("decompile {table}").stdout.words().filter_map(symbols.parse_char)
    var text = ""
    for accent in "^¨´`~".chars {
      text.add("x{accent}\n")
      for next in Set.of(words) { text.add("{accent}{next}\nKAR{accent}{next}KAR\n") }
    }

    outcome = run_command("lesson {table} --quick", input: text)
    expect run_command("replay {table}", input: outcome.stdout) == CommandResult { stdout: text }
  })
}
