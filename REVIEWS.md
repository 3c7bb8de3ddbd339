# Reviews
The ticket in b899ec9 answers every point of the two reviews below, and their one bug is fixed. NOTES.md and
README.md have the rules that came of them.

## 2027-01-07, at 59f03fe
**No bug found.**

### Tried
- About 20,000 random families of layouts, against a separate model written from README.md and NOTES.md:
  what's refused, `replay`, `ways`, decompiling and compiling again, and 215,000 lesson lines with and
  without `--only`, `--steps` and `--quick`. They differed only as in point 6 below.
- A table cut at every length, with a bit flipped in each byte, and twice over: all were refused. Of 4,000
  edits with a mended checksum, none panicked, and each that loaded decompiled and compiled again.
- Lessons with byte-order marks, lone CRs, NUL, UTF-16 and 941 characters both composed and decomposed.
  Sources with keys that look like the syntax, such as `/`, `-` and `>`, and the same source twice.
- `--out` as a source by another path, a link or a hard link; a full device; commands piped into each
  other; and 5,000 missing letters, which were all named.
- A lesson of 22 MB, which took 3 s, or 4 s with `--quick`, and 400 MB.

### For the owner to decide
The first is the one that a school is most likely to meet.

1. **Should an accent be allowed to confuse the two kinds of i?** Copy the shipped layouts, and delete the
   `sequence` lines of turkish.layout, as if a school had extended latin itself. Q compiles with no
   warning. Then `caps shift+E03 C11` (the i key) types `^İ`, `caps shift+E03 D08` (the ı key) types `Î`,
   and `lesson` teaches the Î of MİLLÎ from the ı key. README.md says that Turkish needs those lines, but
   nothing checks for them. The shipped layouts are right.
2. **Should a blank that Unicode counts as a symbol be refused?** With the Braille blank U+2800 pasted
   between `D` and `ə`, `key C03 d D   ə` compiles, and ə moves to shift+altgr. That's the harm for which a
   no-break space is refused. U+FFFC and U+1D159 are accepted too.
3. **Should a Turkish layout be refused if caps lock turns i into something other than İ?** A child of Q
   with `pair i U+0399`, the Greek capital iota, types what looks like I. It only gets the warning of a
   missing pair.
4. **Should `--quick` take an accent that has no sequence with the space bar?** On the layout in README.md,
   `˘x` is refused with "can't type ˘", though `altgr+C04 B02` types it. And on Q, `x^2` with
   `--only E02,E03,B02,shift` gives "can't yet type ^", though the answer wouldn't press the space bar.
   The ticket asks for both.
5. **Is the known slow case of `--quick` acceptable?** With a sequence of 20,000 dead keys, a line of 40,000
   accents took 24 s. No real layout is near that.
6. **Two rules in NOTES.md say a little more than the program does.** Its answers seem fair in both.
   - "It leaves out the earlier one." With `key D01 a`, `key space U+0020 dead:~` and
     `sequence dead:~ dead:~ -> ~`, the worksheet for `~~a` with `--quick` shortens the second row, though
     it could shorten the first. The keystrokes are the same either way.
   - An accent joins its base "if Unicode has one character for the two". That leaves out the letters that
     Unicode excludes from composing: with `key D01 U+0958`, a lesson of U+0915 U+093C is refused. No
     Turkish letter is among them.

## 2027-01-07, a second review, at ef1f912
**One small bug found.** It touches no Turkish letter, and neither shipped layout.

### Bug: `lesson` refuses a letter that the layout types, if its two accents are saved in the other order
Here ṝ is saved as r, a macron (U+0304) and a dot below (U+0323), in both the source and the lesson. In bash:

    printf 'layout s\nkey D01 r\xcc\x84\xcc\xa3\nkey D04 r\n' > tmp/s.layout
    tmp/keylay compile tmp/s.layout -o tmp/s.klay
    printf 'r\xcc\x84\xcc\xa3\n' | tmp/keylay lesson tmp/s.klay

- **The right answer** is `D01`. Unicode composes those three into ṝ (U+1E5D), and the source reads them so.
  README.md says that in a lesson "a base with combining accents is the one composed letter", and the
  lesson's ticket (2100dcc) adds "as in a source".
- **The program** exits with 1, and says `line 1, column 2: can't type U+0304, 1 in all` and the like of
  U+0323. With the dot before the macron, it prints `D01`. Ṝ, ḹ and Ḹ are misread in the same way.
- NOTES.md's rule that "each accent joins the character before it" allows this answer. It's counted as a bug
  because the owner approved that rule for a base and accents that Unicode has *no* one character for.

### Tried
- All 3,116 equivalent spellings that I could make of 941 accented letters, with their accents reordered or
  partly composed, in a source and in a lesson. Only the four above were misread.
- On the shipped Q and F, every line of three typeable characters, and every line of six from nine awkward
  ones: 9.7 million lines. All replayed exactly, and `--quick` kept just the space bars that README.md names.
  Caps lock was right on every key and level.
- Tables written by the first version (17fa7f4), which load and recompile to the same bytes. And 50,000 lesson
  lines against the version before `--quick` (ad37cf3), whose answers were the same.
- Four writers and two readers of one table at once, 99 compiles killed at random moments, and a limit on file
  size. The table was always whole.
- File names that aren't UTF-8, folders, closed streams, a terminal, input that comes a byte at a time, repeated
  options, and malformed or overflowing `U+` codes.
- Every character as a dead key, decompiled and compiled again; a lesson of 10 million empty lines; a word of
  600,000 accents in a source; and 200,000 layouts as siblings, in a circle, or each removing a sequence. No
  command took over 2 s.

### For the owner to decide
The first can lose work, and the next two give a wrong keyboard with no warning.

1. **Should `--out` replace a file that isn't a compiled table?** Put a school's ankara.layout beside the shipped
   ones, and forget the table's name: `compile -l turkish-q -o layouts/*.layout`. The shell makes ankara.layout
   the output, so it isn't "one of the sources", and it's replaced by the table, with exit 0.
2. **Should there be a warning when keys carry a letter and its capital, and no pair joins them?** turkish.layout
   requires â, î, û and their capitals but doesn't pair them, since its layouts type them by sequences. In a
   child of Q with `key C01 same same â Â`, `caps C08 altgr+C01 D04` types `KâR`.
3. **Should a `#` that looks like a comment get a warning?** In a child of Q, `key D03 e E # e` compiles, and
   altgr+D03 types # in place of €. Only a remark of one character gets through, and # is a fair thing to put
   on a key.
4. **Should a misspelled parent be named even without `--layout`?** With latin, turkish, turkish-q and
   `layout s extends turkish_q`, the message is "choose one of latin, turkish, turkish-q, s with --layout".
5. **Should `replay` keep a line break inside an argument?** Given the two lines of a lesson for `ab` and `cd`
   as one quoted argument, it prints `abcd`. From standard input it keeps the lines apart.
