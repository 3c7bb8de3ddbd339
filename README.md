# keylay

keylay is a command for schools that make their own keyboard layouts. You write down what each key types,
and which letters your pupils need. It compiles that into a binary table of about a kilobyte, or refuses
the layout if one of those letters can't be typed. From a table, it shows what any keystrokes type, and
which keystrokes to teach for a text.

It was made for Turkish, which has a dotted i and a dotless ı, with the capitals İ and I. So caps lock
follows the layout's own pairs of letters. layouts/ has the Turkish Q and F arrangements to build on.

## Keys
A key is named by its place on a 105-key keyboard, as in ISO 9995, since what it types varies. The letter
is the row and the number is the column, so `D08` is the eighth key of the top row of letters.

| Row | Keys | In Turkish Q |
|-|-|-|
| digits | `E00` to `E12` | `" 1 2 3 4 5 6 7 8 9 0 * -` |
| top | `D01` to `D12` | `q w e r t y u ı o p ğ ü` |
| home | `C01` to `C12` | `a s d f g h j k l ş i ,` |
| bottom | `B00` to `B10` | `< z x c v b n m ö ç .` |
| space bar | `space` | |

Each key has four *levels*, which are struck as `D08`, `shift+D08`, `altgr+D08` and `shift+altgr+D08`.
A *keystroke* is one of those, or `caps` for caps lock.

A *dead key* types nothing at first, and waits to put an accent on the next letter. On Q, `shift+E03` is
a dead ^, and with an a after it, it types â. A layout lists each such *sequence*. If none fits, the accent
is typed as it looks, and then the next key acts as usual, which gives `^x`.

## A first layout
This school uses Turkish Q, and also needs ə and ŭ. In the project's folder, build the command, write the
layout, and compile it along with those that it inherits from.

```sh
stet build -o tmp/keylay

cat > tmp/school.layout <<'END'
layout school extends turkish-q
require ə Ə ŭ              // These have to be typeable too.
key C03 same same ə Ə      // The levels are plain, shift, altgr and shift+altgr.
key C04 same same dead:˘   // A dead key is named by its accent.
pair ə Ə                   // Caps lock swaps these two.
sequence dead:˘ u -> ŭ     // That dead key and then u types ŭ.
END

tmp/keylay compile layouts/*.layout tmp/school.layout --layout school -o tmp/school.klay
```

`compile` prints nothing if all is well. Without the `sequence` line, it would write no table, and say
`keylay: layout school can't type ŭ`. Now type with the table, and ask it how to type a word.

```console
$ tmp/keylay replay tmp/school.klay altgr+C03 C09 C11 space caps altgr+C03 C09 C11
əli ƏLİ
$ tmp/keylay replay tmp/school.klay altgr+C04 D07
ŭ
$ echo Əli | tmp/keylay lesson tmp/school.klay
shift+altgr+C03 C09 C11
```

## Commands
- `compile SOURCE... -o TABLE` checks the layout that `--layout` names, and writes its table. The name can
  be left out if one layout descends from all the others. It replaces an ordinary file, also through a
  link, only if that's empty or begins as a table does, however damaged the rest. If the file holds
  anything else or can't be read, it's left alone, with exit 2.
- `replay TABLE KEYSTROKE...` prints what the keystrokes type. With none, it reads lines of them from
  standard input, and starts each with caps lock off and no accent waiting.
- `ways TABLE` prints each required character, a tab, and a shortest way to type it. A way types its
  character alone, and leaves caps lock off. The shortest has the fewest keystrokes, and then modifiers.
- `lesson TABLE` prints the keystrokes for a text, as "Lessons" describes below.
- `decompile TABLE` prints the source of one layout that inherits nothing.

keylay exits with 1 if a layout, a table, a keystroke or a lesson's character is refused, 2 for a wrong
command line or a file that can't be read, 3 if the table can't be written, and 101 if standard output
can't. If that's a pipe that has been closed, as by `head`, it ends quietly with 141.

A compiled file is `KLAY`, the byte 1, the `Tables` of src/layout.stet in Stet's binary format, and a
little-endian CRC-32 of all that.

## Writing a layout
A source is UTF-8 text with one or more layouts, whose lines are of the five kinds in the example. Spaces
separate its words, and `//` begins a comment. A layout's parent may be in any of the sources.

- A level that's `same` or left off is inherited, and one that's `none` carries nothing.
- A sequence is a dead key and one or more symbols after it, which are characters or dead keys. It replaces
  an inherited one with the same symbols, and a line such as `sequence dead:~ n -> none` removes one.
- A pair replaces any inherited pair that has one of its letters. Required characters only add up.
- Caps lock swaps each letter of a pair for the other, at any level, and changes nothing else. It acts
  before an accent does, so Turkish needs `sequence dead:^ İ -> Î`.
- A layout that requires ı or İ is refused if, after inheritance, a pair joins a dotted i (i, İ) with
  a dotless one (ı, I). Any other layout may have such a pair, as German does.
- Any character can be written as its code, as a space has to be: `U+0020`. Outside a comment, so does
  any other that can't be seen, such as a no-break or zero-width space, or the source is refused.
- These count as characters that can't be seen: Unicode's other spaces and separators, its controls and
  format characters, private and unassigned codes, those that it calls default ignorable, such as U+FE0F,
  and the blanks U+2800, U+FFFC and U+1D159. A font may draw others blank too, and those aren't refused.

`compile` warns of three things, in this order, and still writes the table.

1. The layout requires ı or İ, and lacks `pair i İ` or `pair ı I`.
2. Keys carry another small letter and its one-character Unicode capital, and neither is in any pair.
   Any keys and levels count, but dead keys don't.
3. The layout requires ı or İ, and a sequence has no twin after inheritance. A twin has the same symbols,
   with every i and İ exchanged, and every ı and I. What it types doesn't matter.

## Lessons
`lesson TABLE [FILE] [--only KEYS] [--steps] [--quick]` prints a line of keystrokes for each line of the
file, or of standard input. The text has to be UTF-8, or it exits with 2. Its lines end with LF or CR LF,
a byte-order mark at its start is skipped, and a base with combining accents is the one composed letter,
and one column, wherever a source would read them as one.

Each line starts and ends with caps lock off. Each character, required or not, is typed by one ordinary
key or one whole sequence, so on Q, `^x` needs the space bar after the accent. These choose in turn:

1. The fewest presses. A key is one, caps lock is one, and each modifier is one more on every keystroke
   that has it. So ABC uses caps lock.
2. The fewest keys struck while caps lock is on. So AB uses shift.
3. At the first keystroke that differs: plain, shift, altgr, shift+altgr and then `caps`. At the same
   level, the key that's earlier in the table above wins.

`--only C01-C11,space,shift` lists the keys that have been learned, and no others are pressed. It takes
keys, ranges within a row, and the words `shift`, `altgr` and `caps`.

`--steps` prints a worksheet, with a row for each character as in `ways`, and an empty row after each
line. A `caps` outside a sequence goes with the next character if it turns caps lock on, and else with
the previous one.

`--quick` takes those keystrokes, and leaves out the space bar after a lone accent, so on Q `x^2` is
`B02 shift+E03 E02`. The space bar stays where the line would come out wrong without it: before a key
that takes the accent (`2^a` would be `2â`), before a space, and at the end of a line. A worksheet has
the same rows, less those presses. The same texts are refused, so `--only` still needs `space`. It looks
ahead from each lone accent, so a layout with a sequence of thousands of dead keys can make it slow.

If any character can't be typed, no keystrokes are printed. Standard error has a line for each, with
its first use and its count. "Yet" means that the layout can type it, but not with the listed keys.

    line 2, column 4: can't type ’ (U+2019), 2 in all
    line 5, column 1: can't yet type â (U+00E2), 1 in all

## How sure it is
The proofs start after the input has been read, and stop before anything is printed. In them, a character
"can be typed" if one ordinary key or one whole sequence types it, so the ^ of `^x` doesn't count. The
exact rules are in src/*_rules.stet and src/quick.stet.

These things are proved:
- **Inheritance.** A layout has just what its ancestors' lines, and then its own, give it.
- **Refusals.** No layout is accepted in which a sequence is both complete and the beginning of another.
  A layout is refused for its alphabet if, and only if, a required character can't be typed, and all such
  characters are named. The same goes for a lesson's characters, with the keys that are listed.
- **Caps lock.** It swaps the letters of each pair, and no others. If ı or İ is required, it never adds a
  dot to a key's i or takes one away. That doesn't cover accents: a layout that keeps latin's
  `sequence dead:^ I -> Î` types Î from the ı key, though it's never saved without a warning.
- **Typing.** Nothing is lost, added or moved. All that the keys give is typed, alone or in a sequence, or
  is still waiting at the end, which `replay` shows only in a warning.
- **Ways.** Each types just its character, and none is shorter. Each is also replayed before it's used.
- **Lessons.** The keystrokes type exactly the line with only the listed keys, and leave no accent waiting
  and caps lock off. None are better by the first two rules above. `--quick` then leaves out only space
  bars after lone accents, and the rest still type the line and leave the keyboard that way.
- **Files.** A saved table reads back the same, and one is loaded only if its checksum is right and its
  pairs, sequences and alphabet pass the checks. An ordinary file is replaced only if it was empty or
  began as a table does. That doesn't cover what another program writes between that check and the save.
- **Crashes.** Parsing a source, applying inheritance, finding ways and decoding a table never panic.

These are only tested:
- **Input.** Tests cover how arguments, sources, keystrokes, `--only` and a lesson's text are understood,
  and which characters can't be seen.
- **Output.** They cover all that's printed, such as each warning's line, the missing pairs, the places and
  counts in messages and a worksheet's rows, and that a decompiled table compiles to the same bytes.
- **Choices.** A search of every choice checks a lesson's third rule, and that `--quick` leaves out all
  that it can.
- **The rest.** Tests show that damage changes the checksum, that a failed write leaves the old table, that
  a source isn't written over, that the shipped layouts are right, and that very long input is quick,
  apart from the slow case of `--quick`.

`stet prove` checks the proofs, and `stet test --scripts` runs the tests.
