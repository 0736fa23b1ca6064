// How far apart two words are. This is for claims, and code measures it with a `Ladders`.
import ./ladders { Ladders, ladder_from, no_ladder_is_shorter }
import ./words { Word, is_step }

// The number of steps in a shortest ladder, or none if there's no ladder.
pub spec fn distance(from: Word, to: Word) -> Size? {
  opaque

  Ladders.to(to).steps_from(from)
}

// Whether `word` has a shorter ladder to the goal than `other` has.
pub spec fn is_nearer(goal: Word, word: Word, other: Word) -> Bool {
  distance(word, goal) is some(near) and distance(other, goal) is some(far) and near < far
}

// It makes no difference which end a ladder is measured from.
pub proof fn ladders_measure_distance(ladders: Ladders) {
  claim every word: Word {
    ladders.steps_from(word) == distance(word, ladders.goal)
      and ladders.steps_from(word) == distance(ladders.goal, word)
  } by {
    way_back_is_as_long(ladders, Ladders.to(word))
    way_back_is_as_long(Ladders.to(ladders.goal), Ladders.to(word))
  }
}

proof fn way_back_is_as_long(there: Ladders, back: Ladders) {
  claim there.steps_from(back.goal) == back.steps_from(there.goal)

  if there.steps_from(back.goal) is some(steps) {
    no_ladder_is_shorter(back, ladder_from(there, back.goal, steps).reversed(), there.goal)
  }

  if back.steps_from(there.goal) is some(steps) {
    no_ladder_is_shorter(there, ladder_from(back, there.goal, steps).reversed(), back.goal)
  }
}

// Whether the word is on a shortest ladder between these two, and `left` steps from the ask.
pub spec fn is_between(ask: Word, offer: Word, word: Word, left: Int) -> Bool {
  distance(ask, offer) is some(gap)
    and distance(word, ask) == left
    and distance(word, offer) == gap - left
}

// The shortest ladders can be followed from the offer to the ask, a rung at a time.
pub proof fn next_rungs(ask: Word, offer: Word, word: Word, left: Int) {
  require distance(ask, offer) is some(gap) and left < gap
  require distance(word, ask) == left
  claim is_between(ask, offer, word, left) == any rung: Word {
    is_between(ask, offer, rung, left + 1) and is_step(rung, word)
  }

  (to_ask, to_offer) = (Ladders.to(ask), Ladders.to(offer))
  ladders_measure_distance(to_ask)
  ladders_measure_distance(to_offer)
  prove every other: Word { is_no_shortcut(ask, other, offer) } by {
    no_word_is_a_shortcut(ask, other, offer)
  }
}

spec fn is_no_shortcut(from: Word, word: Word, to: Word) -> Bool {
  if distance(word, from) is some(first) and distance(word, to) is some(second) {
    distance(from, to) is some(direct) and direct <= first + second
  }
}

proof fn no_word_is_a_shortcut(from: Word, word: Word, to: Word) {
  claim is_no_shortcut(from, word, to)

  (to_word, to_end) = (Ladders.to(word), Ladders.to(to))
  ladders_measure_distance(to_word)
  if to_word.steps_from(from) is some(first) and to_end.steps_from(word) is some(second) {
    no_ladder_is_shorter(
      to_end,
      ladder_from(to_word, from, first) + ladder_from(to_end, word, second)[1..],
      from,
    )
  }
}
