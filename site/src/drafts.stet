// The offers that a shopper could make next, and what each would lead to.
import ./day { Visit }
import ./haggle { Haggle, Stride, stride }
import ./ladders { Ladders }
import ./words {
  Letter, Position, Spelling, Word, alphabet, letters, look_up, spell, with_letter, word_length,
  write,
}

// The letter of the offer that's being changed, and what the shopper has picked to replace it.
pub data Draft { position: Position = 0, letter: Letter? = none }

pub fn Draft.spelling(self, offer: Word) -> Spelling {
  if @letter is some(letter) { with_letter(offer, @position, letter) } else { letters(offer) }
}

// A draft that spells a new word.
pub data Choice { draft: Draft, key word: Word, stride: Stride, is_allowed: Bool }

pub fn choices_in(haggle: Haggle) -> List<Choice> {
  if haggle.is_agreed() { return [] }
  to_ask = Ladders.to(haggle.ask)
  var choices = List<Choice>()
  for position in 0..word_length {
    for letter in alphabet {
      draft = Draft { position, letter }
      word = look_up(draft.spelling(haggle.offer)) else continue
      if word == haggle.offer { continue }
      step = stride(haggle.gap, to_ask.steps_from(word) else panic("a haggle always has a ladder"))
      choices.push(Choice { draft, word, stride: step, is_allowed: step.cost <= haggle.patience })
    }
  }

  choices
}

// Points at a letter that can make a step closer, so that the price board has something lit.
pub fn blank_draft(choices: [Choice]) -> Draft {
  Draft { position: choices.first_where(choice => choice.stride == :closer)?.draft.position else 0 }
}

// Says what offering the draft would do, or why it can't be offered.
pub fn advice(visit: Visit, draft: Draft, choice: Choice?) -> Text {
  (haggle, merchant) = (visit.haggle, visit.stall.merchant)
  text = write(draft.spelling(haggle.offer))
  if text == spell(haggle.offer) {
    return "Change one letter to meet {merchant} at a cheap word. Pick a tile, then a lit letter."
  }

  chosen = choice else return "{text} isn’t in the market’s word list."
  outcome = match haggle.after(:offer(chosen.word)) {
    none => "{merchant} hasn’t the patience for that."
    some(next) if next.is_agreed() => "You’d have a deal at {priced(next, next.ask)}."
    some(next) => "{merchant} would answer {priced(next, next.ask)}."
  }

  "{text} {effect(chosen.stride)}. {outcome}"
}

table effect(step: Stride) -> Str {
  :closer   => "is a step closer"
  :sideways => "is no closer, and costs a glass of tea"
  :back     => "is a step back, and costs two glasses of tea"
}

fn priced(haggle: Haggle, word: Word) -> Text { "{spell(word)} ({haggle.prices.of_word(word)})" }
