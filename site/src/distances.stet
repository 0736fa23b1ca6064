// How far apart two words are. This is for claims, and code measures it with a `Ladders`.
import ./ladders { Ladders, ladder_from, no_ladder_is_shorter }
import ./words { Word }

// The number of steps in a shortest ladder, or none if there's no ladder.
pub spec fn distance(from: Word, to: Word) -> Size? {
  opaque

  Ladders.to(to).steps_from(from)
}

// Whether `word` has a shorter ladder to the goal than `other` has.
pub spec fn is_nearer(goal: Word, word: Word, other: Word) -> Bool {
  distance(word, goal) is some(near) and distance(other, goal) is some(far) and near < far
}

// It makes no difference which end a ladder is measured from.
pub proof fn ladders_measure_distance(ladders: Ladders) {
  claim every word: Word {
    ladders.steps_from(word) == distance(word, ladders.goal)
      and ladders.steps_from(word) == distance(ladders.goal, word)
  } by {
    way_back_is_as_long(ladders, Ladders.to(word))
    way_back_is_as_long(Ladders.to(ladders.goal), Ladders.to(word))
  }
}

proof fn way_back_is_as_long(there: Ladders, back: Ladders) {
  claim there.steps_from(back.goal) == back.steps_from(there.goal)

  if there.steps_from(back.goal) is some(steps) {
    no_ladder_is_shorter(back, ladder_from(there, back.goal, steps).reversed(), there.goal)
  }

  if back.steps_from(there.goal) is some(steps) {
    no_ladder_is_shorter(there, ladder_from(back, there.goal, steps).reversed(), back.goal)
  }
}
