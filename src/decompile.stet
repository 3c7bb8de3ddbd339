// Writes tables as the source of one layout that inherits nothing.
import ./keys
import ./layout { Levels, Tables }
import ./layout_name { spell_name }
import ./symbols { spell_char, spell_chars, spell_symbols }

const required_per_line = 32

pub fn to_source(tables: Tables) -> Text {
  var key_lines = List<Text>()
  for position, levels in tables.keys {
    if spell_levels(levels) is some(spelled) {
      key_lines.push("key {keys.position_name(position)} {spelled}")
    }
  }

  sections: List<List<Text>> = [
    ["layout {spell_name(tables.name)}"],
    tables.required.chunks(required_per_line).map(chars => "require {spell_chars(chars)}"),
    key_lines,
    tables.pairs.map(pair => pair.spelled()),
    tables.sequences.map(sequence => {
      "sequence {spell_symbols(sequence.symbols)} -> {spell_char(sequence.char)}"
    }),
  ]

  sections.filter(lines => not lines.is_empty()).map(lines => lines.join("\n") + "\n").join("\n")
}

// Spells a key as far as its last symbol, or returns none if it carries nothing.
fn spell_levels(levels: Levels) -> Text? {
  last = try levels.find_last_where(level => level is not none)
  levels[..last + 1]
    .map(level => if level is some(symbol) { symbol.spelled() } else { "none" })
    .join(" ")
}
