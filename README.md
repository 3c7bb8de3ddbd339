# keylay

Compiles keyboard layouts into binary tables of about a kilobyte, and refuses a layout that can't
type the alphabet that it requires. layouts/ has the Turkish Q and F arrangements.

    stet build -o tmp/keylay
    tmp/keylay compile layouts/*.layout --layout turkish-q -o tmp/q.klay
    tmp/keylay replay tmp/q.klay D08 C11 caps D08 C11    # ıiIİ
    tmp/keylay replay tmp/q.klay C08 shift+E03 C01 D04   # kâr
    tmp/keylay ways tmp/q.klay         # each required character, a tab, and a shortest way to type it
    tmp/keylay decompile tmp/q.klay    # the source of one layout that inherits nothing
    echo ILIK kâr | tmp/keylay lesson tmp/q.klay         # the keystrokes for each line of a text

`--layout` can be left out if one layout descends from all the others. With no keystrokes, `replay`
reads lines of them from standard input, and starts each with caps lock off and no accent waiting.

`compile` replaces an ordinary file, also through a link, only if it's empty or begins as a table does,
however damaged the rest. If it holds anything else or can't be read, it's left alone, with exit 2.

It exits with 1 if a layout, a table, a keystroke or a lesson's character is refused, 2 for a wrong
command line or a file that can't be read, 3 if the table can't be written, and 101 if standard output
can't. If that's a pipe that has been closed, as by `head`, it ends quietly with 141.

## Keys
A key is named by its place on a 105-key keyboard, as in ISO 9995, since what it types varies.

| Row | Keys | In Turkish Q |
|-|-|-|
| digits | `E00` to `E12` | `" 1 2 3 4 5 6 7 8 9 0 * -` |
| top | `D01` to `D12` | `q w e r t y u ı o p ğ ü` |
| home | `C01` to `C12` | `a s d f g h j k l ş i ,` |
| bottom | `B00` to `B10` | `< z x c v b n m ö ç .` |
| space bar | `space` | |

A keystroke is `D01`, `shift+D01`, `altgr+D01`, `shift+altgr+D01`, or `caps` for caps lock.

## Lessons
`lesson TABLE [FILE] [--only KEYS] [--steps] [--quick]` prints a line of keystrokes for each line of the
file, or of standard input. The text has to be UTF-8, or it exits with 2. Its lines end with LF or CR LF,
a byte-order mark at its start is skipped, and a base with combining accents is the one composed letter,
and one column, wherever a source would read them as one.

Each line starts and ends with caps lock off. Each character, required or not, is typed by one ordinary
key or one whole sequence, so on Q, `^x` needs the space bar after the accent. These choose in turn:

1. The fewest presses. A key is one, caps lock is one, and each modifier is one more on every keystroke
   that has it. So ABC uses caps lock.
2. The fewest keys struck while caps lock is on. So AB uses shift.
3. At the first keystroke that differs: plain, shift, altgr, shift+altgr and then `caps`. At the same
   level, the key that's earlier in the table above wins.

`--only C01-C11,space,shift` lists the keys that have been learned, and no others are pressed. It takes
keys, ranges within a row, and the words `shift`, `altgr` and `caps`.

`--steps` prints a worksheet, with a row for each character as in `ways`, and an empty row after each
line. A `caps` outside a sequence goes with the next character if it turns caps lock on, and else with
the previous one.

`--quick` takes those keystrokes, and leaves out the space bar after a lone accent, so on Q `x^2` is
`B02 shift+E03 E02`. The space bar stays where the line would come out wrong without it: before a key
that takes the accent (`2^a` would be `2â`), before a space, and at the end of a line. A worksheet has
the same rows, less those presses. The same texts are refused, so `--only` still needs `space`.

If any character can't be typed, no keystrokes are printed. Standard error has a line for each, with
its first use and its count. "Yet" means that the layout can type it, but not with the listed keys.

    line 2, column 4: can't type ’ (U+2019), 2 in all
    line 5, column 1: can't yet type â (U+00E2), 1 in all

## Writing a layout
A source is UTF-8 text with one or more layouts. Spaces separate its words.

    layout our-school extends turkish-q   // The parent may be in any of the sources.
    require ə Ə                           // These have to be typeable too.
    key C03 same same ə Ə                 // plain, shift, altgr, shift+altgr
    key C04 same same dead:˘              // A dead key is named by its accent.
    pair ə Ə                              // Caps lock swaps these two.
    sequence dead:˘ g -> ğ                // A dead key, and one or more symbols after it.
    sequence dead:~ n -> none             // This removes an inherited sequence.

- Any character can be written as its code, as a space has to be: `U+0020`. Outside a comment, so does
  any other that can't be seen, such as a no-break or zero-width space, or the source is refused.
- These count as characters that can't be seen: Unicode's other spaces and separators, its controls and
  format characters, private and unassigned codes, those that it calls default ignorable, and the blanks
  U+2800, U+FFFC and U+1D159. A font may draw others blank too, and those aren't refused.
- A level that's `same` or left off is inherited, and one that's `none` carries nothing.
- A pair replaces any inherited pair that has one of its letters, and a sequence replaces an inherited
  one with the same symbols. Required characters only add up.
- Caps lock swaps each letter of a pair for the other, at any level, and changes nothing else. It acts
  before an accent does, so Turkish needs `sequence dead:^ İ -> Î`.
- A layout that requires ı or İ is refused if, after inheritance, a pair joins a dotted i (i, İ) with
  a dotless one (ı, I). Any other layout may have such a pair, as German does.
- If it requires ı or İ and only lacks `pair i İ` or `pair ı I`, it compiles with a warning.
- Next, any layout is warned of each other small letter that keys carry along with its one-character
  Unicode capital, if neither is in any pair. Any keys and levels count, but dead keys don't.
- Last, one that requires ı or İ is warned of each sequence, after inheritance, that has no twin. A twin
  has the same symbols, with every i and İ exchanged, and every ı and I. What it types doesn't matter.
- If no sequence fits, the accent is typed as it looks, and then the key acts as usual: `^x`.
- A way types its character alone, and leaves caps lock off. The shortest has the fewest keystrokes.

A compiled file is `KLAY`, the byte 1, the `Tables` of src/layout.stet in Stet's binary format, and a
little-endian CRC-32 of all that.

## How sure it is
The proofs start after the input has been read, and stop before anything is printed. So how a source, a
keystroke, `--only` or a lesson's text is understood is only tested, and so is how an answer is printed.
The exact rules are in src/inheritance_rules.stet, src/typing_rules.stet, src/lesson_rules.stet and
src/quick.stet.

Below, a character "can be typed" if one ordinary key or one whole sequence types it. An accent that only
appears because the next key doesn't fit it, as the ^ of `^x` does, doesn't count.

**Proved of inheritance:**
- A layout has just the key levels, pairs, sequences and required letters that its ancestors' lines,
  and then its own, give it. So it requires every letter that an ancestor requires, and has all that
  its parent has, apart from what its own lines change.
- If no layout is named, every layout in the sources is the one that's compiled or an ancestor of it.
- Inheritance fails only for one of these reasons:
  - Two layouts have the same name.
  - The name given to `--layout` is unknown, or none is given and no layout descends from all the others.
  - An ancestor is missing, or inherits from itself. Such a circle isn't followed forever.
  - A line removes a sequence that isn't there.
  - The resulting tables are faulty, as described next.

**Proved of a layout's tables:**
- They're refused as faulty if, and only if, a letter is in two pairs, paired with itself or listed
  twice as required, an accent sequence is both complete and the beginning of another, or ı or İ is
  required and a pair joins a dotted i with a dotless one.
- Caps lock swaps the letters of each pair, and never turns a key into a letter that it isn't paired
  with.
- If ı or İ is required, or the layout has `pair i İ` and `pair ı I`, caps lock never turns a key's i or
  İ into ı or I, or the other way round. That doesn't cover accents. A layout that extends latin and
  keeps its `sequence dead:^ I -> Î` types Î from the ı key, and only gets a warning. The shipped
  Turkish layouts remove those sequences.
- If ı or İ is required, just the sequences that have no twin are found, and `compile` doesn't save a
  layout that has one without printing a warning. That each has its own line is only tested.

**Proved of typing,** for each keystroke and for a whole line:
- An accent waits for as long as a sequence may follow. A complete sequence types its character. If
  none fits, what was waiting is typed as it looks, and then the key acts as usual.
- Nothing is lost, added or moved. All that the keys give is typed as it is, typed as part of a whole
  sequence, or still waiting at the end, which `replay` shows only in a warning. A letter only waits if a
  sequence could still take it.

**Proved of ways,** against all runs of keystrokes, of any length:
- A layout is refused for its alphabet if, and only if, it requires a character that can't be typed.
  All such characters are named, and no others.
- Each way types just its character, and ways can be joined into words. No other way has fewer
  keystrokes, or as many with fewer modifiers.

**Proved of lessons,** before `--quick` shortens them, against all runs of keystrokes, of any length:
- A line's keystrokes type exactly that line, each character by one ordinary key or one whole sequence.
  They leave no accent waiting and caps lock off, and press nothing that isn't listed.
- No other such run has fewer presses, or as many with fewer keys struck while caps lock is on.
- A text is refused for its characters if, and only if, one can't be typed with the listed keys. All
  such characters are named, and no others. The message says "can't yet type" if, and only if, the
  whole keyboard can type the character.

**Proved of `--quick`:**
- It leaves out only presses of the space bar that type a lone accent, and adds or moves no keystroke.
- The keystrokes that are left still type exactly the line, with no accent waiting and caps lock off.

**Proved of files:**
- The only file that's saved holds the compiled layout, with all that it inherits, and reads back as the
  same tables. It's saved only if each required character can be typed.
- An ordinary file is replaced only if it was read first, and was empty or began with `KLAY` and the
  byte 1. That doesn't cover what another program puts there between that read and the save.
- A compiled file is loaded only if its checksum is right, and its tables pass the checks above on
  pairs, sequences and the alphabet. `replay`, `ways`, `lesson` and `decompile` use only tables loaded
  that way.
- Parsing a source, applying inheritance, finding ways and decoding a compiled file never panic.

**Checked on every run:** each way is also replayed before it's used. That check is proved to pass.

**Only tested:** what source text and the names of keystrokes mean, that a character that can't be
seen is refused (tried with every character), that a decompiled table compiles to the same bytes,
that damage changes the checksum, that a failed write leaves the old table, that a source isn't
written over, that a message names the right layout and line, that very long input doesn't hang it,
the warnings about missing pairs, the shipped layouts, and how the commands pass on their
arguments and what they print. Typing, ways and inheritance are also tested on random layouts,
against plain versions in src/model.tests and src/families.tests.

**Only tested, of lessons:** how the text and `--only` are read, the third rule for choosing a run, the
places, counts and order of the characters that are refused, how `--steps` divides a line, and that a
book on one line is quick. All three rules are tested against a search of every run, in
src/planner.tests.

**Only tested, of `--quick`:** that it leaves out every press that the line can do without (against a
search of every choice, in src/quick.tests), and its worksheet's rows. It looks ahead from each lone
accent for as long as a sequence may follow, so a sequence of thousands of dead keys can make it slow.
