import ./fixtures { counting_prices }
import ./neighbors { neighbors_of }

test "the choices are just what the rules allow, at what they charge" (
  ask: Word,
  offer: Word,
  spare: u8,
) {
  haggle = Haggle.open(counting_prices, ask, offer, spare % 3) else panic("there's no ladder")
  choices = choices_in(haggle)
  expect choices.size == if ask == offer { 0 } else { neighbors_of(offer).size }
  for choice in choices {
    charged = haggle.after(:offer(choice.word)).map(next => haggle.patience - next.patience)
    expect charged == if choice.is_allowed { some(choice.stride.cost) } else { none }
  }
}
