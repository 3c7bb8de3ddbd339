// Why shortcuts that are each tried on a blank page leave the whole line as it was.
part of quick

spec data State { page: Page, is_caps_on: Bool }

spec fn at_rest() -> State { State { page: Page {}, is_caps_on: false } }

spec fn state_of(keyboard: Keyboard) -> State {
  State { page: keyboard.typing.page(), is_caps_on: keyboard.typing.is_caps_on }
}

spec fn State.then(self, layout: Layout, keystroke: Keystroke) -> State {
  :key(position, level) = keystroke else return State { ..self, is_caps_on: not @is_caps_on }
  symbol = layout.symbol_at(position, level, @is_caps_on) else return self
  State { ..self, page: @page.after(symbol, layout.tables.sequences) }
}

spec fn after_keys(layout: Layout, start: State, run: [Keystroke]) -> State {
  last = run.last() else return start
  after_keys(layout, start, run[..run.size - 1]).then(layout, last)
}

spec fn changes_nothing(layout: Layout, start: State, run: [Keystroke], skips: [Bool]) -> Bool {
  after_keys(layout, start, kept_of(run, skips)) == after_keys(layout, start, run)
}

proof fn from_rest(layout: Layout, run: [Keystroke]) {
  spec end = after_keys(layout, at_rest(), run)
  claim end.page == page_of(symbols_given(layout, run), layout.tables.sequences)
  claim end.is_caps_on == leaves_caps_on(run)

  if not run.is_empty() { from_rest(layout, run[..run.size - 1]) }
}

proof fn earlier_text_is_ignored(layout: Layout, start: State, run: [Keystroke]) {
  spec end = after_keys(layout, State { ..start, page: Page { waiting: start.page.waiting } }, run)
  claim after_keys(layout, start, run)
    == State { ..end, page: Page { ..end.page, typed: start.page.typed + end.page.typed } }

  if not run.is_empty() { earlier_text_is_ignored(layout, start, run[..run.size - 1]) }
}

proof fn later_skips_are_ignored(run: [Keystroke], skips: [Bool], fewer: [Bool]) {
  require run.size <= fewer.size, skips.starts_with(fewer)
  claim kept_of(run, skips) == kept_of(run, fewer)

  if not run.is_empty() { later_skips_are_ignored(run[..run.size - 1], skips, fewer) }
}

proof fn runs_join(layout: Layout, start: State, run: [Keystroke], more: [Keystroke]) {
  claim after_keys(layout, start, run + more)
    == after_keys(layout, after_keys(layout, start, run), more)

  if not more.is_empty() { runs_join(layout, start, run, more[..more.size - 1]) }
}

proof fn kept_splits(run: [Keystroke], skips: [Bool], cut: Int) {
  require 0 <= cut <= run.size <= skips.size
  claim kept_of(run, skips) == kept_of(run[..cut], skips[..cut]) + kept_of(run[cut..], skips[cut..])

  if cut < run.size { kept_splits(run[..run.size - 1], skips, cut) }
}

proof fn shortcuts_join(layout: Layout, run: [Keystroke], skips: [Bool], cut: Int) {
  require 0 <= cut <= run.size, run.size == skips.size
  require changes_nothing(layout, at_rest(), run[..cut], skips[..cut])
  require changes_nothing(
    layout,
    after_keys(layout, at_rest(), run[..cut]),
    run[cut..],
    skips[cut..],
  )
  claim changes_nothing(layout, at_rest(), run, skips)

  kept_splits(run, skips, cut)
  runs_join(layout, at_rest(), kept_of(run[..cut], skips[..cut]), kept_of(run[cut..], skips[cut..]))
}
