// Reads the text in which layouts are written. README.md describes it.
import ./accents { Symbols }
import ./keys { Position }
import ./layout_name { Name, read_name }
import ./pairs { Pair }
import ./symbols { Symbol }

pub data Place { file: Text, line: Int }

pub Place is Shown {
  fn text(self) -> Text { "{@file}:{@line}" }
}

pub data Mistake { place: Place, message: Text }

// What a `key` line says of one level.
pub type Slot = inherited | blank | carries(Symbol)

pub type Slots = List<Slot> where 1 <= it.size <= keys.level_count

pub type TwoLetters = Pair where it.small != it.capital

pub type Change =
  | key(Position, Slots)
  | pair(TwoLetters)
  | sequence(Symbols, Char)
  | no_sequence(Symbols)
  | required(List<Char>)

pub data Statement { change: Change, place: Place }

// One layout as it's written, without what it inherits.
pub data Declaration { name: Name, parent: Name?, place: Place, statements: List<Statement> = [] }

// Something is wrong with the line that's being read.
data BadLine { message: Text }

pub fn parse(file: Str, text: Str) -> List<Declaration> {
  claim never panics

  // A source that has lost its contents doesn't go unnoticed among the others.
  claim if succeeds { not result.is_empty() }

  var declarations = List<Declaration>(), defined_at = Map<Text, Int>()
  for index, line in text.lines() {
    place = Place { file, line: index + 1 }
    if stray_line_break(line) is some(char) {
      message = "{symbols.spell_char(char)} breaks this line, but only LF or CR LF can end one"
      fail Mistake { place, message }
    }

    words = words_before_comment(line)
    if words.is_empty() { continue }

    if first_unseen(words) is some(char) {
      message = "{symbols.spell_char(char)} can't be seen: remove it, or write it as its code"
      fail Mistake { place, message }
    }

    if words[0] == "layout" {
      declarations.push(parse_heading(words[1..], place) catch e {
        fail Mistake { place, message: e.message }
      })

      defined_at.clear()
      continue
    }

    edit current = declarations.last()
      else fail Mistake { place, message: "expected `layout NAME` first" }
    change = parse_change(words[0], words[1..]) catch e {
      fail Mistake { place, message: e.message }
    }

    for subject in subjects(change) {
      if defined_at.put(subject, place.line) is some(earlier) {
        fail Mistake { place, message: "{subject} was already given on line {earlier}" }
      }
    }

    current.statements.push(Statement { change, place })
  }

  if declarations.is_empty() {
    fail Mistake { place: Place { file, line: 1 }, message: "this source has no layout" }
  }

  declarations
}

// An editor may show what follows one of these as a new line, when it's really part of a comment.
fn stray_line_break(line: Str) -> Char? {
  line.trim().chars.first_where(char => {
    char is '\r' | '\u{b}' | '\u{c}' | '\u{85}' | '\u{2028}' | '\u{2029}'
  })
}

// A comment begins with two slashes, since any one character might be on a key.
fn words_before_comment(line: Str) -> List<Str> {
  var words = line.words().list()
  if words.find_where(word => word.starts_with("//")) is some(at) { words.truncate(at) }
  words
}

// Such a character would pass for a space or for nothing, and yet take up a level of a key.
fn first_unseen(words: [Str]) -> Char? {
  for word in words {
    if word.chars.first_where(symbols.is_unseen) is some(char) { return char }
  }

  none
}

// Names the things that a line defines, none of which one layout may define twice.
fn subjects(change: Change) -> List<Text> {
  match change {
    :key(position, _) => ["key {keys.position_name(position)}"]
    :pair(pair) => [pair.small, pair.capital].map(char => "a pair for {symbols.spell_char(char)}")
    :sequence(pressed, _) | :no_sequence(pressed) => ["sequence {symbols.spell_symbols(pressed)}"]
    :required(_) => []
  }
}

fn parse_heading(words: [Str], place: Place) -> Declaration {
  match words {
    [name] => Declaration { name: parse_name(name), parent: none, place }
    [name, "extends", parent] => Declaration {
      name: parse_name(name),
      parent: parse_name(parent),
      place,
    }
    else => fail BadLine { message: "expected `layout NAME` or `layout NAME extends PARENT`" }
  }
}

fn parse_change(keyword: Str, words: [Str]) -> Change {
  match keyword {
    "key" => parse_key(words)
    "pair" => parse_pair(words)
    "sequence" => parse_sequence(words)
    "require" => {
      if words.is_empty() {
        fail BadLine { message: "expected `require` and some characters" }
      }

      :required(words.map(word => parse_char(word)))
    }
    else => fail BadLine {
      message: "`{keyword}` isn't one of layout, key, pair, sequence and require",
    }
  }
}

fn parse_key(words: [Str]) -> Change {
  usage = "expected `key NAME` and one to four symbols: plain, shift, altgr and shift+altgr"
  name = words.first() else fail BadLine { message: usage }
  position = keys.parse_position(name)
    else fail BadLine { message: "there is no key `{name}`: the keys are {keys.position_help}" }

  slots = Slots.of(words[1..].map(word => parse_slot(word))) else fail BadLine { message: usage }
  :key(position, slots)
}

fn parse_slot(word: Str) -> Slot {
  match word {
    "same" => :inherited
    "none" => :blank
    else => :carries(parse_symbol(word))
  }
}

fn parse_pair(words: [Str]) -> Change {
  [small, capital] = words else fail BadLine { message: "expected `pair SMALL CAPITAL`" }
  pair = Pair { small: parse_char(small), capital: parse_char(capital) }
  :pair(TwoLetters.of(pair) else fail BadLine { message: "a letter can't be paired with itself" })
}

fn parse_sequence(words: [Str]) -> Change {
  if words.size < 2 or words[words.size - 2] != "->" {
    fail BadLine { message: "expected `sequence SYMBOLS -> CHARACTER`" }
  }

  pressed = Symbols.of(words[..words.size - 2].map(word => parse_symbol(word))) else fail BadLine {
    message: "a sequence is a dead key, such as dead:^, and one or more symbols",
  }

  outcome = words[words.size - 1]
  if outcome == "none" { :no_sequence(pressed) } else { :sequence(pressed, parse_char(outcome)) }
}

fn parse_name(word: Str) -> Name {
  Name.of(read_name(word))
    else fail BadLine { message: "`{word}` isn't a name: use letters, digits, - and _" }
}

fn parse_symbol(word: Str) -> Symbol {
  symbols.parse_symbol(word) else fail BadLine {
    message: "`{word}` isn't a character, a code such as U+0020 or a dead key such as dead:^",
  }
}

fn parse_char(word: Str) -> Char {
  symbols.parse_char(word)
    else fail BadLine { message: "`{word}` isn't one character, or a code such as U+0020" }
}
