// Turns keystrokes into text.
import ./accents { Accents, Candidates }
import ./keys { Keystroke }
import ./layout { Layout }
import ./symbols { Symbol }
import ./typing_rules { Page, chars_of, leaves_caps_on, may_wait, page_of, symbols_given }

pub data Typing {
  typed: List<Char> = [],
  waiting: List<Symbol> = [],  // A dead key, and what has followed it so far.
  is_caps_on: Bool = false,
}

pub fn Typing.text(self) -> Text {
  claim result.char_list() == @typed

  var text = ""
  for char in @typed { text.push_char(char) }
  text
}

pub spec fn Typing.page(self) -> Page { Page { typed: @typed, waiting: @waiting } }

// Presses the keys in turn, starting with caps lock off and no accent waiting.
pub fn replay(layout: Layout, keystrokes: [Keystroke]) -> Typing {
  spec given = symbols_given(layout, keystrokes)
  spec sequences = layout.tables.sequences
  claim result.page() == page_of(given, sequences)
  claim result.is_caps_on == leaves_caps_on(keystrokes)

  // Over the whole line, nothing that a key gave is lost, repeated or moved, and nothing is added.
  claim result.page().accounts_for(given, sequences)

  // No letter is left waiting unless a sequence could still take it.
  claim may_wait(result.waiting, sequences)

  // A line with no dead key types just what its keys give.
  claim if (every symbol in given { not symbol.is_dead }) { result.typed == chars_of(given) }

  var typing = Typing {}, candidates = layout.accents.all_candidates()
  for at, keystroke in keystrokes {
    invariant typing.page() == page_of(symbols_given(layout, keystrokes[..at]), sequences)
    invariant typing.is_caps_on == leaves_caps_on(keystrokes[..at])

    typing.press(layout, keystroke, edit candidates)
  }

  // The last three claims hold of any page that the rule makes, by one lemma each.
  proof {
    typing_rules.nothing_is_lost(given, sequences)
    typing_rules.only_accents_wait(given, sequences)
    typing_rules.letters_type_themselves(given, sequences)
  }

  typing
}

// `candidates` is kept as the sequences that begin with what's waiting.
pub fn Typing.press(edit self, layout: Layout, keystroke: Keystroke, edit candidates: Candidates) {
  proved require layout.accents.begin_with(candidates, @waiting)
  claim layout.accents.begin_with(candidates, @waiting)

  // What a key gives is typed or left waiting just as the rule says, and a keystroke that gives
  // nothing changes no text.
  claim if keystroke is :key(position, level)
      and layout.symbol_at(position, level, @is_caps_on) is some(symbol) {
    @page() == (old self).page().after(symbol, layout.tables.sequences)
  } else {
    @page() == (old self).page()
  }

  // Only the caps lock key changes caps lock.
  claim (@is_caps_on != old @is_caps_on) == (keystroke is :caps_lock)

  match keystroke {
    :caps_lock => @is_caps_on = not @is_caps_on
    :key(position, level) => if layout.symbol_at(position, level, @is_caps_on) is some(symbol) {
      @enter(layout.accents, symbol, edit candidates)
    }
  }
}

fn Typing.enter(edit self, accents: Accents, symbol: Symbol, edit candidates: Candidates) {
  proved require accents.begin_with(candidates, @waiting)
  claim accents.begin_with(candidates, @waiting)
  claim @page() == (old self).page().after(symbol, accents.sequences)

  @waiting.push(symbol)
  candidates = accents.narrow(candidates, @waiting)
  match accents.progress(candidates, @waiting) {
    :begun => {}
    :complete(char) => {
      @typed.push(char)
      @waiting.clear()
      candidates = accents.all_candidates()
    }
    :unknown => {
      // No sequence goes this way, so what was waiting is typed as it looks, and this key starts
      // over.
      @typed.append(@waiting[..@waiting.size - 1].map(earlier => earlier.char))
      @waiting.clear()
      candidates = accents.all_candidates()
      if symbol.is_dead {
        @waiting.push(symbol)
        candidates = accents.narrow(candidates, @waiting)
      } else {
        @typed.push(symbol.char)
      }
    }
  }
}
