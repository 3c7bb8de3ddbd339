# Reviews

## 2027-01-07, at 59f03fe
**No bug found.**

### Tried
- About 20,000 random families of layouts, against a separate model written from README.md and NOTES.md:
  what's refused, `replay`, `ways`, decompiling and compiling again, and 215,000 lesson lines with and
  without `--only`, `--steps` and `--quick`. They differed only as in point 6 below.
- A table cut at every length, with a bit flipped in each byte, and twice over: all were refused. Of 4,000
  edits with a mended checksum, none panicked, and each that loaded decompiled and compiled again.
- Lessons with byte-order marks, lone CRs, NUL, UTF-16 and 941 characters both composed and decomposed.
  Sources with keys that look like the syntax, such as `/`, `-` and `>`, and the same source twice.
- `--out` as a source by another path, a link or a hard link; a full device; commands piped into each
  other; and 5,000 missing letters, which were all named.
- A lesson of 22 MB, which took 3 s, or 4 s with `--quick`, and 400 MB.

### For the owner to decide
The first is the one that a school is most likely to meet.

1. **Should an accent be allowed to confuse the two kinds of i?** Copy the shipped layouts, and delete the
   `sequence` lines of turkish.layout, as if a school had extended latin itself. Q compiles with no
   warning. Then `caps shift+E03 C11` (the i key) types `^İ`, `caps shift+E03 D08` (the ı key) types `Î`,
   and `lesson` teaches the Î of MİLLÎ from the ı key. README.md says that Turkish needs those lines, but
   nothing checks for them. The shipped layouts are right.
2. **Should a blank that Unicode counts as a symbol be refused?** With the Braille blank U+2800 pasted
   between `D` and `ə`, `key C03 d D   ə` compiles, and ə moves to shift+altgr. That's the harm for which a
   no-break space is refused. U+FFFC and U+1D159 are accepted too.
3. **Should a Turkish layout be refused if caps lock turns i into something other than İ?** A child of Q
   with `pair i U+0399`, the Greek capital iota, types what looks like I. It only gets the warning of a
   missing pair.
4. **Should `--quick` take an accent that has no sequence with the space bar?** On the layout in README.md,
   `˘x` is refused with "can't type ˘", though `altgr+C04 B02` types it. And on Q, `x^2` with
   `--only E02,E03,B02,shift` gives "can't yet type ^", though the answer wouldn't press the space bar.
   The ticket asks for both.
5. **Is the known slow case of `--quick` acceptable?** With a sequence of 20,000 dead keys, a line of 40,000
   accents took 24 s. No real layout is near that.
6. **Two rules in NOTES.md say a little more than the program does.** Its answers seem fair in both.
   - "It leaves out the earlier one." With `key D01 a`, `key space U+0020 dead:~` and
     `sequence dead:~ dead:~ -> ~`, the worksheet for `~~a` with `--quick` shortens the second row, though
     it could shorten the first. The keystrokes are the same either way.
   - An accent joins its base "if Unicode has one character for the two". That leaves out the letters that
     Unicode excludes from composing: with `key D01 U+0958`, a lesson of U+0915 U+093C is refused. No
     Turkish letter is among them.
