# Notes

## Open questions
None.

## Rules that must always hold
1. Caps lock changes a letter only into its partner in the layout's own pairs, so i never becomes I
   on a keyboard that pairs it with İ.
2. A layout that can't type every letter that it requires is refused, and no table is written for it.
3. No accent sequence is both complete and the beginning of another.
4. Each way that's printed types that one character, and no way to type it is shorter.
5. A letter that a pupil types is never lost: it's typed, or it's part of an accent sequence.
6. The compiled file holds the layout that was written: it decompiles to a source that compiles to
   the same file, and a damaged file is refused.
7. A layout has all that its parent has, apart from what it changes.
8. On a layout that requires ı or İ, caps lock never turns a dotted i (i, İ) into a dotless one
   (ı, I), or a dotless one into a dotted one.
9. Replaying a lesson's keystrokes for a line types exactly that line, and leaves no accent waiting and
   caps lock off. That goes for `--quick` too.
10. No run that a lesson's rules allow has fewer presses, and no key outside `--only` is pressed.
11. A lesson's text is refused for its characters only if one can't be typed, and every such character
    is named.
12. `--quick` leaves out nothing but presses of the space bar, and adds or moves no keystroke.
13. `compile` never destroys a file's contents unless they begin as a compiled table does.
14. A layout that requires ı or İ never compiles silently with a sequence that has no twin.
15. A base and accents that are one letter in a source are that letter in a lesson.

## Other rules
- For `ways`, shortest means the fewest keystrokes, where a key with its modifiers held is one and each
  press of caps lock is one. A way has to leave caps lock off, so that ways can be joined into words.
- The keyboard is the 105-key ISO one, with Shift and AltGr. Any other key name is refused, so that a
  misspelled key can't make a letter seem typeable.
- The shipped plain and shift levels are those of X11's Turkish Q and F, except that ^ is a dead key.
  The shipped AltGr levels differ from X11's, and stay as they are.
- A letter is one Unicode character.
- Names of keys and modifiers may be in capitals or not. Everything else is case-sensitive.
- A letter that was saved as a base and a combining accent is read as the one composed character.
- Outside a comment, a character that can't be seen is refused unless it's written as its code. That
  includes marks that aren't accents, such as the variation selector U+FE0F, and a byte-order mark
  anywhere but at the start. A combining accent is read as it is, even alone.
- Four letters can't be seen: U+115F, U+1160, U+3164 and U+FFA0. A layout's name may have them as those
  codes, as in `aU+3164b`, which is how `decompile` writes them. No other code is read in a name.
- A source's lines end with LF or CR LF. Any other line break within a line is refused, even in a
  comment, where it would hide what looks like the next line. A key can carry one by its code.
- `#` doesn't begin a comment, so `key D03 e E # e` puts # on a key, with no warning.
- One layout can't give the same key, the same sequence or a pair for the same letter twice, and two
  layouts can't have the same name. Removing a sequence that wasn't inherited is refused too.
- Only the first mistake in the sources is reported, but every missing letter is named.
- Without `--layout`, a misspelled parent may only get the message that asks for that option.
- Every source has to be well formed, but only the layout that's compiled has to type its alphabet,
  keep the two kinds of i apart and be free of clashing sequences, so a parent may be incomplete.
- A layout that requires ı or İ, itself or through an ancestor, is refused if a pair that's left after
  inheritance joins a dotted i with a dotless one. One that requires neither may, with no warning.
- The first such pair is reported at the heading of the layout that's compiled, since the pair's own
  line may be right for the parent that has it.
- A pair that joins i with any other letter, even the Greek capital iota, isn't refused. A layout that
  requires ı or İ just gets the warning of a missing pair.
- Only `compile` warns of a missing pair or twin. A pair counts in either order, so `pair İ i` will do.
- In the warning of a missing pair, a small letter is one in Unicode's category Ll, so ⓐ isn't one. Its
  capital is Unicode's simple uppercase, so ß has none. The lines are in order of the small letters' codes.
- A dead key is the same in a twin, even `dead:i`, since caps lock doesn't change it. Sequences with no
  twin are named in the order in which `decompile` prints them.
- Of two ways with as many keystrokes, the one with fewer modifiers is preferred. So within a sequence,
  caps lock is pressed early if that saves a modifier, and otherwise as late as it can be.
- In the shipped Turkish layouts, only İ takes an accent to give Î, Ï, Í or Ì. An accent and then I is
  typed as it looks, as in `^I`. In latin, it's I that takes the accent.
- A key that carries nothing at a level does nothing, and a waiting accent goes on waiting.
- An accent that's still waiting at the end of a replayed line isn't typed, and gets a warning.
- The arguments of `replay` are one line of keystrokes, even if one has a line break in it.
- A replay stops at the first line that has a word that isn't a keystroke. Earlier lines are printed.
- `replay` prints exactly what's typed, even a control character. `ways`, `decompile` and `lesson` print
  a character that can't be seen as its code.
- A compiled file is held to the same rules as a source each time that it's read, even if an earlier
  version wrote it. It's also refused if it lists a required letter twice, which the compiler never
  does. A hand-made file that encodes its tables in another valid way is accepted, and recompiles to
  the usual bytes for the same tables.
- `compile` refuses to write over one of its sources. It checks the layout and gives its warnings first,
  and looks at what `--out` holds last.
- A name such as /dev/stdout is a link like any other. So if it leads to an ordinary file, that has to be
  empty or a table, even after `>>`.
- `lesson` checks `--only` first, then the table, and then the text.
- In a lesson's text, a character that Unicode would only replace with another, such as the ohm sign
  with omega, stays as it is, and so do Hangul jamo. A CR with no LF after it, and a byte-order mark
  anywhere but at the start, are characters to type.
- Where a base and all its accents aren't one letter in a lesson's text, each accent joins the character
  before it if Unicode composes the two, and otherwise stays a character of its own. So e, U+0323, U+0301
  is read as ẹ and U+0301, whether it was saved composed or not. A letter that Unicode excludes from
  composing isn't made, so U+0915, U+093C isn't read as U+0958.
- A text with nothing in it has no lines, so `lesson` prints nothing.
- `--only` takes no spaces around its items. A range may be one key long, as `C01-C01` is, and the space
  bar is a row of its own. A level with shift and AltGr needs both words.
- If `--only` is given twice, the last list counts.
- `--quick` chooses the keystrokes, and refuses a text, just as `lesson` does without it. Then it leaves
  out the space bar after each lone accent, unless rule 9 needs it.
- `--quick` may be slow on a layout that has a sequence of thousands of dead keys.
- A lone accent is a dead key and then the space bar, at any level, which together type the accent as
  it looks. So `--quick` keeps a space bar that gives another character, as in `dead:´ U+0020 -> '`, or
  is part of a longer sequence. It also keeps any other key that carries a space.
- `--quick` tries the presses from the start of the line, and leaves one out if the keyboard is just as it
  would have been once that accent is typed. So of two that can't both go, it usually leaves out the
  earlier. It may be the later if the space bar is itself the dead key, which only `--steps` shows.
