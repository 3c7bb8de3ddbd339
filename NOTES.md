# Notes

## Open questions
None.

## Rules that must always hold
1. Caps lock changes a letter only into its partner in the layout's own pairs. If ı or İ is required, it
   never turns a dotted i (i, İ) into a dotless one (ı, I), or the other way round.
2. A layout that can't type every letter that it requires is refused, and no table is written for it.
3. No accent sequence is both complete and the beginning of another.
4. A layout has all that its parent has, apart from what it changes.
5. A layout that requires ı or İ never compiles silently with a sequence that has no twin.
6. The compiled file holds the layout that was written: it decompiles to a source that compiles to
   the same file, and a damaged file is refused.
7. `compile` never destroys a file's contents unless they begin as a compiled table does.
8. A letter that a pupil types is never lost: it's typed, or it's part of an accent sequence.
9. Each way that's printed types that one character, and no way to type it is shorter.
10. Replaying a lesson's keystrokes for a line types exactly that line, and leaves no accent waiting and
    caps lock off. That goes for `--quick` too, which leaves out nothing but presses of the space bar, and
    adds or moves no keystroke.
11. No run that a lesson's rules allow has fewer presses, and no key outside `--only` is pressed.
12. A lesson's text is refused for its characters only if one can't be typed, and every such character
    is named.
13. A base and accents that are one letter in a source are that letter in a lesson.

## Other rules
### Sources
- Names of keys and modifiers may be in capitals or not, and an unknown one is refused. Everything else
  is case-sensitive.
- A letter is one Unicode character. One that was saved as a base and combining accents is read as the
  composed character, and a combining accent by itself is read as it is.
- Four letters can't be seen: U+115F, U+1160, U+3164 and U+FFA0. A layout's name may have them as those
  codes, as in `aU+3164b`, which is how `decompile` writes them. No other code is read in a name.
- A source may begin with a byte-order mark, and its lines end with LF or CR LF. Any other line break
  within a line is refused, even in a comment, where it would hide what looks like the next line.
- `#` doesn't begin a comment, so `key D03 e E # e` puts # on a key, with no warning.
- One layout can't give the same key, the same sequence or a pair for the same letter twice, pair a letter
  with itself, or remove a sequence that it didn't inherit.
- Two layouts can't have the same name. An ancestor that's missing, or inherits from itself, is refused,
  though without `--layout` a misspelled parent may only get the message that asks for that option.
- Every source has to be well formed, but only the layout that's compiled has to type its alphabet,
  keep the two kinds of i apart and be free of clashing sequences, so a parent may be incomplete.
- Only the first mistake in the sources is reported. A pair that confuses the two kinds of i is reported
  at the heading of the layout that's compiled, since its own line may be right for the parent that has it.

### Warnings
- Only `compile` warns of a missing pair or twin. A pair counts in either order, so `pair İ i` will do.
- A pair that joins i with a letter that's no kind of i, even the Greek capital iota, isn't refused. A
  layout that requires ı or İ just gets the warning of a missing pair.
- In the warning of a missing pair, a small letter is one in Unicode's category Ll, so ⓐ isn't one. Its
  capital is Unicode's simple uppercase, so ß has none. The lines are in order of the small letters' codes.
- A dead key is the same in a twin, even `dead:i`, since caps lock doesn't change it. Sequences with no
  twin are named in the order in which `decompile` prints them.

### Compiled files
- A compiled file is held to the same rules as a source, even if an earlier version wrote it. It's also
  refused if it lists a required letter twice, which the compiler never does. A hand-made file that encodes
  its tables in another valid way is accepted, and recompiles to the usual bytes for the same tables.
- `compile` refuses to write over one of its sources. It checks the layout and gives its warnings first,
  and looks at what `--out` holds last.
- A name such as /dev/stdout is a link like any other. So if it leads to an ordinary file, that has to be
  empty or a table, even after `>>`.

### Typing and ways
- A key that carries nothing at a level does nothing, and a waiting accent goes on waiting.
- An accent, and any keys after it, wait for as long as a sequence may follow. If none does, all that
  waited is typed as it looks.
- The arguments of `replay` are one line of keystrokes, even if one has a line break in it.
- A replay stops at the first line that has a word that isn't a keystroke. Earlier lines are printed.
- `replay` prints exactly what's typed, even a control character. `ways`, `decompile` and `lesson` print
  a character that can't be seen as its code.
- Within a way's sequence, caps lock is pressed early if that saves a modifier, and otherwise as late as
  it can be.

### Lessons
- `lesson` checks `--only` first, then the table, and then the text.
- A text with nothing in it has no lines, so `lesson` prints nothing.
- In a lesson's text, a character that Unicode would only replace with another, such as the ohm sign
  with omega, stays as it is, and so do Hangul jamo. A CR with no LF after it, and a byte-order mark
  anywhere but at the start, are characters to type.
- Where a base and all its accents aren't one letter in a lesson's text, each accent joins the character
  before it if Unicode composes the two, and otherwise stays a character of its own. So e, U+0323, U+0301
  is read as ẹ and U+0301, whether it was saved composed or not. A letter that Unicode excludes from
  composing isn't made, so U+0915, U+093C isn't read as U+0958.
- `--only` takes no spaces around its items, and if it's given twice, the last list counts. A range may be
  one key long, as `C01-C01` is, and the space bar is a row of its own. A level with shift and AltGr needs
  both words.
- A lone accent is a dead key and then the space bar, at any level, which together type the accent as
  it looks. So `--quick` keeps a space bar that gives another character, as in `dead:´ U+0020 -> '`, or
  is part of a longer sequence. It also keeps any other key that carries a space.
- `--quick` tries the presses from the start of the line, and leaves one out if the keyboard is just as it
  would have been once that accent is typed. So of two that can't both go, it usually leaves out the
  earlier. It may be the later if the space bar is itself the dead key, which only `--steps` shows.

### The shipped layouts
- Their plain and shift levels are those of X11's Turkish Q and F, except that ^ is a dead key. Their AltGr
  levels differ from X11's.
- In the Turkish ones, only İ takes an accent to give Î, Ï, Í or Ì. An accent and then I is typed as it
  looks, as in `^I`. In latin, it's I that takes the accent.
