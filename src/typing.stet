// Turns keystrokes into text.
import ./accents { Candidates }
import ./keys { Keystroke }
import ./layout { Layout }
import ./symbols { Symbol }
import ./typing_rules { Page, chars_of, leaves_caps_on, may_wait, page_of, symbols_given }

// What some keystrokes have come to.
pub data Typing {
  typed: List<Char> = [],
  waiting: List<Symbol> = [],  // A dead key, and what has followed it so far.
  is_caps_on: Bool = false,
}

pub fn Typing.text(self) -> Text {
  claim result.char_list() == @typed

  var text = ""
  for char in @typed { text.push_char(char) }
  text
}

pub spec fn Typing.page(self) -> Page { Page { typed: @typed, waiting: @waiting } }

// Presses the keys in turn, starting with caps lock off and no accent waiting.
pub fn replay(layout: Layout, keystrokes: [Keystroke]) -> Typing {
  spec given = symbols_given(layout, keystrokes)
  spec sequences = layout.tables.sequences
  claim result.page() == page_of(given, sequences)
  claim result.is_caps_on == leaves_caps_on(keystrokes)

  // Over the whole run, nothing that a key gave is lost, repeated or moved, and nothing is added.
  claim result.page().accounts_for(given, sequences)

  // No letter is left waiting unless a sequence could still take it.
  claim may_wait(result.waiting, sequences)

  // A run with no dead key types just what its keys give.
  claim if (every symbol in given { not symbol.is_dead }) { result.typed == chars_of(given) }

  var keyboard = Keyboard(layout)
  for at, keystroke in keystrokes {
    invariant keyboard.typing.page() == page_of(symbols_given(layout, keystrokes[..at]), sequences)
    invariant keyboard.typing.is_caps_on == leaves_caps_on(keystrokes[..at])

    keyboard.press(keystroke)
  }

  // The last three claims hold of any page that the rule makes, by one lemma each.
  proof {
    typing_rules.nothing_is_lost(given, sequences)
    typing_rules.only_accents_wait(given, sequences)
    typing_rules.letters_type_themselves(given, sequences)
  }

  keyboard.typing
}

// A layout in use. The candidates are its sequences that begin with what's waiting.
pub type Keyboard {
  pub readonly layout: read Layout,
  pub readonly typing: Typing,
  candidates: Candidates,
}
  claim @layout.accents.begin_with(@candidates, @typing.waiting)

// It starts with caps lock off and no accent waiting.
pub fn Keyboard.new(layout: Layout) -> Keyboard {
  claim identical(result.layout, layout) and result.typing == Typing {}

  Keyboard { layout, typing: Typing {}, candidates: layout.accents.all_candidates() }
}

// Returns a keyboard in the same state, but for the text that has been typed.
pub fn Keyboard.on_blank_page(self) -> Keyboard {
  claim identical(result.layout, @layout) and result.typing == Typing { ..@typing, typed: [] }

  typing = Typing { waiting: @typing.waiting, is_caps_on: @typing.is_caps_on }
  Keyboard { layout: @layout, typing, candidates: @candidates }
}

pub fn Keyboard.press(edit self, keystroke: Keystroke) {
  // What a key gives is typed or left waiting just as the rule says, and a keystroke that gives
  // nothing changes no text.
  claim if keystroke is :key(position, level)
      and @layout.symbol_at(position, level, @typing.is_caps_on) is some(symbol) {
    @typing.page() == (old @typing).page().after(symbol, @layout.tables.sequences)
  } else {
    @typing.page() == (old @typing).page()
  }

  // Only the caps lock key changes caps lock.
  claim (@typing.is_caps_on != old @typing.is_caps_on) == (keystroke is :caps_lock)

  match keystroke {
    :caps_lock => @typing.is_caps_on = not @typing.is_caps_on
    :key(position, level) =>
      @enter(@layout.symbol_at(position, level, @typing.is_caps_on) else return)
  }
}

fn Keyboard.enter(edit self, symbol: Symbol) {
  claim @typing.page() == (old @typing).page().after(symbol, @layout.accents.sequences)

  accents = @layout.accents
  edit typed = @typing.typed
  edit waiting = @typing.waiting
  waiting.push(symbol)
  @candidates = accents.narrow(@candidates, waiting)
  match accents.progress(@candidates, waiting) {
    :begun => {}
    :complete(char) => {
      typed.push(char)
      waiting.clear()
      @candidates = accents.all_candidates()
    }
    :unknown => {
      // No sequence goes this way, so what was waiting is typed as it looks, and this key starts
      // over.
      typed.append(waiting[..waiting.size - 1].map(earlier => earlier.char))
      waiting.clear()
      @candidates = accents.all_candidates()
      if symbol.is_dead {
        waiting.push(symbol)
        @candidates = accents.narrow(@candidates, waiting)
      } else {
        typed.push(symbol.char)
      }
    }
  }
}
