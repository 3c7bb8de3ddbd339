// Finds the presses of the space bar that a practised typist leaves out after a lone accent.
//
// An accent that fits no sequence is typed as it looks, so the next key can often do the space
// bar's job. But that key may take the accent instead, as the a of ^a does, or there may be no next
// key. So each shortcut is tried on the keyboard, beside the keystrokes that it would replace.
part proofs/quick

import ./keys { Keystroke }
import ./layout { Layout }
import ./lesson { Steps }
import ./typing { Keyboard }
import ./typing_rules { Page, leaves_caps_on, page_of, symbols_given }

// Returns the run without the presses that it doesn't need.
pub fn shorten(layout: Layout, run: [Keystroke]) -> List<Keystroke> {
  without(run, find_skips(layout, run))
}

// Leaves the same presses out of a run's steps. Those can't be found after it's shortened, since it
// may then be the next character's key that types a lone accent.
pub fn shorten_steps(layout: Layout, steps: Steps) -> Steps {
  skips = find_skips(layout, steps.run)
  var ends = List<Size>(), kept = 0
  for step in steps.cut(skips) {
    kept += step.count(is_skipped => not is_skipped)
    ends.push(kept)
  }

  Steps { run: without(steps.run, skips), ends }
}

// The keystrokes that aren't skipped, in their order.
spec fn kept_of(run: [Keystroke], skips: [Bool]) -> [Keystroke] {
  last = run.last() else return []
  earlier = kept_of(run[..run.size - 1], skips)
  if skips.get(run.size - 1) == true { earlier } else { earlier + [last] }
}

// It's the space bar, one accent is waiting, and all that it does is type that accent as it looks.
spec fn is_lone_space(layout: Layout, run: [Keystroke], at: Int) -> Bool {
  before = page_of(symbols_given(layout, run[..at]), layout.tables.sequences)
  after = page_of(symbols_given(layout, run[..at + 1]), layout.tables.sequences)
  run[at] is :key(keys.space_bar, _)
    and before.waiting is [accent]
    and after == Page { typed: before.typed + [accent.char] }
}

// Says for each keystroke whether it's left out.
fn find_skips(layout: Layout, run: [Keystroke]) -> List<Bool> {
  spec sequences = layout.tables.sequences
  claim result.size == run.size
  claim every at, is_skipped in result {
    if is_skipped { is_lone_space(layout, run, at) }
  }

  // A pupil who follows the rest gets the same text, and leaves the keyboard in the same state.
  claim page_of(symbols_given(layout, kept_of(run, result)), sequences)
    == page_of(symbols_given(layout, run), sequences)
  claim leaves_caps_on(kept_of(run, result)) == leaves_caps_on(run)

  lone_spaces = find_lone_spaces(layout, run)
  var skips = List<Bool>(), keyboard = Keyboard(layout)
  while skips.size < run.size {
    // The keyboard follows the usual keystrokes, and the quick ones so far lead to the same state.
    invariant state_of(keyboard) == after_keys(layout, at_rest(), run[..skips.size])
    invariant changes_nothing(layout, at_rest(), run[..skips.size], skips)

    start = skips.size
    if lone_spaces[start]
        and try_shortcut(keyboard, run[start..], lone_spaces[start..]) is some(size) {
      skips.extend(lone_spaces[start..start + size])
    } else {
      skips.push(false)
    }

    proof shortcuts_join(layout, run[..skips.size], skips, start)
    for at in start..skips.size {
      invariant state_of(keyboard) == after_keys(layout, at_rest(), run[..at])

      keyboard.press(run[at])
    }
  }

  proof {
    from_rest(layout, run)
    from_rest(layout, kept_of(run, skips))
  }

  skips
}

// Returns the keystrokes that aren't left out.
fn without(run: [Keystroke], skips: [Bool]) -> List<Keystroke> {
  require skips.size == run.size
  claim result == kept_of(run, skips)

  var kept = List<Keystroke>()
  for at, keystroke in run {
    if not skips[at] { kept.push(keystroke) }
  }

  kept
}

// Marks each press of the space bar that only types the one accent that's waiting, as it looks.
fn find_lone_spaces(layout: Layout, run: [Keystroke]) -> List<Bool> {
  claim result.size == run.size
  claim every at, is_marked in result { is_marked == is_lone_space(layout, run, at) }

  var marks = List<Bool>(), keyboard = Keyboard(layout)
  for at, keystroke in run {
    invariant marks.size == at

    // The marks so far are right, and the keyboard has followed the run to here.
    invariant every done, is_marked in marks { is_marked == is_lone_space(layout, run, done) }
    invariant keyboard.typing.page()
      == page_of(symbols_given(layout, run[..at]), layout.tables.sequences)
    invariant keyboard.typing.is_caps_on == leaves_caps_on(run[..at])

    lone_accent: Char? = if keyboard.typing.waiting is [accent] { accent.char } else { none }
    typed_before = keyboard.typing.typed.size
    keyboard.press(keystroke)
    marks.push(
      keystroke is :key(keys.space_bar, _)
        and keyboard.typing.waiting.is_empty()
        and keyboard.typing.typed[typed_before..] is [char]
        and lone_accent == char
    )
  }

  marks
}

// Goes on from `start` without the marked keystrokes, until the waiting accent is typed or used. If
// the keyboard is then just as it would be with them, returns how many keystrokes that took.
fn try_shortcut(start: Keyboard, run: [Keystroke], skips: [Bool]) -> Size? {
  spec layout = start.layout
  proved require skips.size == run.size
  claim if result is some(size) {
    1 <= size <= run.size and changes_nothing(layout, state_of(start), run[..size], skips[..size])
  }

  var usual = start.on_blank_page(), quick = start.on_blank_page()
  spec blank = state_of(usual)
  for at, keystroke in run {
    invariant state_of(usual) == after_keys(layout, blank, run[..at])
    invariant state_of(quick) == after_keys(layout, blank, kept_of(run[..at], skips))

    usual.press(keystroke)
    if not skips[at] { quick.press(keystroke) }
    proof {
      later_skips_are_ignored(run[..at + 1], skips, skips[..at + 1])
      earlier_text_is_ignored(layout, state_of(start), run[..at + 1])
      earlier_text_is_ignored(layout, state_of(start), kept_of(run[..at + 1], skips))
    }

    if not quick.typing.typed.is_empty() {
      return if quick.typing == usual.typing { at + 1 } else { none }
    }
  }

  none
}
