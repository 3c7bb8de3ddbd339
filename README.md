# keylay

Compiles keyboard layouts into binary tables of about a kilobyte, and refuses a layout that can't
type the alphabet that it requires. layouts/ has the Turkish Q and F arrangements.

    stet build -o tmp/keylay
    tmp/keylay compile layouts/*.layout --layout turkish-q -o tmp/q.klay
    tmp/keylay replay tmp/q.klay D08 C11 caps D08 C11    # ıiIİ
    tmp/keylay replay tmp/q.klay C08 shift+E03 C01 D04   # kâr
    tmp/keylay ways tmp/q.klay         # each required character, a tab, and a shortest way to type it
    tmp/keylay decompile tmp/q.klay    # the source of one layout that inherits nothing

`--layout` can be left out if only one layout isn't another's parent. With no keystrokes, `replay`
reads lines of them from standard input, and starts each with caps lock off and no accent waiting.

It exits with 1 if a layout, a table or a keystroke is refused, 2 for a wrong command line or a file
that can't be read, 3 if the table can't be written, and 101 if standard output can't.

## Keys
A key is named by its place on a 105-key keyboard, as in ISO 9995, since what it types varies.

| Row | Keys | In Turkish Q |
|-|-|-|
| digits | `E00` to `E12` | `" 1 2 3 4 5 6 7 8 9 0 * -` |
| top | `D01` to `D12` | `q w e r t y u ı o p ğ ü` |
| home | `C01` to `C12` | `a s d f g h j k l ş i ,` |
| bottom | `B00` to `B10` | `< z x c v b n m ö ç .` |
| space bar | `space` | |

A keystroke is `D01`, `shift+D01`, `altgr+D01`, `shift+altgr+D01`, or `caps` for caps lock.

## Writing a layout
A source is UTF-8 text with one or more layouts. Spaces separate its words.

    layout our-school extends turkish-q   // The parent may be in any of the sources.
    require ə Ə                           // These have to be typeable too.
    key C03 same same ə Ə                 // plain, shift, altgr, shift+altgr
    key C04 same same dead:˘              // A dead key is named by its accent.
    pair ə Ə                              // Caps lock swaps these two.
    sequence dead:˘ g -> ğ                // A dead key, and one or more symbols after it.
    sequence dead:~ n -> none             // This removes an inherited sequence.

- Any character can be written as its code, as a space has to be: `U+0020`.
- A level that's `same` or left off is inherited, and one that's `none` carries nothing.
- A pair replaces any inherited pair that has one of its letters, and a sequence replaces an inherited
  one with the same symbols. Required characters only add up.
- Caps lock swaps each letter of a pair for the other, at any level, and changes nothing else. It acts
  before an accent does, so Turkish needs `sequence dead:^ İ -> Î`.
- If no sequence fits, the accent is typed as it looks, and then the key acts as usual: `^x`.
- A way types its character alone, and leaves caps lock off. The shortest has the fewest keystrokes.

A compiled file is `KLAY`, the byte 1, the `Tables` of src/layout.stet in Stet's binary format, and a
little-endian CRC-32 of all that.

## How sure it is
**Proved,** of a layout's tables, once its source and its parents have been read:
- Caps lock swaps the letters of each pair, and never turns a key into a letter that it isn't paired
  with. With the pairs i İ and ı I, it never adds or drops the dot.
- No accent sequence is both complete and the beginning of another, and sequences are only refused as
  clashing if two of them do.
- A keystroke that completes a sequence types its character. Any other loses nothing: what the key
  gives, and what was waiting, is typed or still waiting, in order.
- A compiled file reads back as the tables that were written.

**Checked on every run:** each way is replayed, and has to type just its character. It's proved that
no table is saved until every required character has passed that check.

**Only tested:** that no way is shorter and that no typeable letter is refused (against a search of all
keystrokes, on small random layouts), that a dead key waits for as long as a sequence may follow,
reading sources, inheritance, that a decompiled table compiles to the same bytes, that a damaged file
is refused, that a failed write leaves the old table, and what the commands print.
