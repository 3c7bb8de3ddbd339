// Finds the presses of the space bar that a practised typist leaves out after a lone accent.
//
// An accent that fits no sequence is typed as it looks, so the next key can often do the space
// bar's job. But that key may take the accent instead, as the a of ^a does, or there may be no next
// key. So each shortcut is tried on the keyboard, beside the keystrokes that it would replace.
import ./accents { Candidates }
import ./keys { Keystroke }
import ./layout { Layout }
import ./typing { Typing }

// Says for each keystroke whether it's left out.
pub fn find_skips(layout: Layout, run: [Keystroke]) -> List<Bool> {
  lone_spaces = find_lone_spaces(layout, run)
  var skips = List<Bool>(), typing = Typing {}, candidates = layout.accents.all_candidates()
  while skips.size < run.size {
    start = skips.size
    if lone_spaces[start]
        and try_shortcut(layout, typing, candidates, run[start..], lone_spaces[start..])
          is some(size) {
      skips.extend(lone_spaces[start..start + size])
    } else {
      skips.push(false)
    }

    for keystroke in run[start..skips.size] { typing.press(layout, keystroke, edit candidates) }
  }

  skips
}

// Returns the keystrokes that aren't left out.
pub fn without(run: [Keystroke], skips: [Bool]) -> List<Keystroke> {
  require skips.size == run.size

  var kept = List<Keystroke>()
  for at, keystroke in run {
    if not skips[at] { kept.push(keystroke) }
  }

  kept
}

// Marks each press of the space bar that only types the one accent that's waiting, as it looks.
fn find_lone_spaces(layout: Layout, run: [Keystroke]) -> List<Bool> {
  var marks = List<Bool>(), typing = Typing {}, candidates = layout.accents.all_candidates()
  for keystroke in run {
    lone_accent: Char? = if typing.waiting is [accent] { accent.char } else { none }
    typed_before = typing.typed.size
    typing.press(layout, keystroke, edit candidates)
    marks.push(
      keystroke is :key(keys.space_bar, _)
        and typing.waiting.is_empty()
        and typing.typed[typed_before..] is [char]
        and lone_accent == char
    )
  }

  marks
}

// Goes on from `start` without the marked keystrokes, until the waiting accent is typed or used. If
// the keyboard is then just as it would be with them, returns how many keystrokes that took.
fn try_shortcut(
  layout: Layout,
  start: Typing,
  candidates: Candidates,
  run: [Keystroke],
  skips: [Bool],
) -> Size? {
  var usual = Typing { waiting: start.waiting, is_caps_on: start.is_caps_on }, quick = copy usual
  var usual_candidates = candidates, quick_candidates = candidates
  for at, keystroke in run {
    usual.press(layout, keystroke, edit usual_candidates)
    if not skips[at] { quick.press(layout, keystroke, edit quick_candidates) }
    if not quick.typed.is_empty() {
      return if quick == usual { at + 1 } else { none }
    }
  }

  none
}
