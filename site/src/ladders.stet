// A ladder is a list of words in which each is one step from the last. This finds how long the
// shortest ones are.
import ./neighbors { Neighbors }
import ./words { Word, is_step, word_count }

// A word is `length` steps from the goal, and the first of them is to `next`.
data Route { length: Size, next: Word }

// How far every word is from one goal. These claims are about neighbors alone, and the lemmas at
// the end of the file show that they make each length that of a shortest ladder.
pub type Ladders { pub readonly goal: Word, routes: List<Route?> }
  claim @routes.size == word_count and leads_to(@routes, @goal)
  claim every word: Word { is_explored(@routes, word) }

// Following a route gets one step nearer each time, and ends at the goal.
spec fn leads_to(routes: [Route?], goal: Word) -> Bool {
  require routes.size == word_count

  routes[goal]?.length == 0 and every word: Word {
    if word != goal and routes[word] is some(route) {
      is_step(word, route.next) and routes[route.next]?.length == route.length - 1
    }
  }
}

// If the word has a route, each of its neighbors has one that's at most a step longer.
spec fn is_explored(routes: [Route?], word: Word) -> Bool {
  require routes.size == word_count

  every other: Word {
    if routes[word] is some(route) and is_step(word, other) {
      routes[other] is some(onward) and onward.length <= route.length + 1
    }
  }
}

pub fn Ladders.to(goal: Word) -> Ladders {
  claim result.goal == goal
  claim never panics
  claim terminates

  Ladders.search(Neighbors(), goal)
}

// Searches outward from the goal, one ring of words at a time.
pub fn Ladders.search(all: Neighbors, goal: Word) -> Ladders {
  claim result.goal == goal
  claim never panics
  claim terminates

  var routes = List<Route?>.filled(word_count, none)
  routes[goal] = Route { length: 0, next: goal }
  var ring: Size = 0, words: List<Word> = [goal]
  loop {
    // The inner rings are explored, and nothing beyond this one has a route.
    invariant is_searched_up_to(routes, goal, ring) and is_ring(routes, ring, words)

    // Each ring reaches at least one more word, so the rings run out.
    invariant ring + count_unreached(routes) <= word_count
    decreases count_unreached(routes)

    words = explore_ring(all, edit routes, goal, ring, words)
    if words.is_empty() { return Ladders { goal, routes } }
    ring += 1
  }
}

spec fn count_unreached(routes: [Route?]) -> Int { routes.count(route => route is none) }

spec fn is_searched_up_to(routes: [Route?], goal: Word, ring: Int) -> Bool {
  routes.size == word_count and leads_to(routes, goal) and every word: Word {
    if routes[word] is some(route) {
      route.length == ring or (route.length < ring and is_explored(routes, word))
    }
  }
}

// These are just the words that are `ring` steps from the goal.
spec fn is_ring(routes: [Route?], ring: Int, words: [Word]) -> Bool {
  routes.size == word_count
    and every word: Word { words.has(word) == (routes[word]?.length == ring) }
}

// Gives a route to each new neighbor of the words in this ring, and returns those neighbors.
fn explore_ring(
  all: Neighbors,
  edit routes: [Route?],
  goal: Word,
  ring: Size,
  words: [Word],
) -> List<Word> {
  proved require is_searched_up_to(routes, goal, ring) and is_ring(routes, ring, words)
  claim is_searched_up_to(routes, goal, ring + 1) and is_ring(routes, ring + 1, result)
  claim count_unreached(routes) + result.size <= count_unreached(old routes)

  var reached = List<Word>()
  for done, word in words {
    invariant leads_to(routes, goal) and only_adds(old routes, routes, ring + 1)
    invariant every earlier in words[..done] { is_explored(routes, earlier) }

    explore_word(all, edit routes, edit reached, goal, word, ring)
  }

  reached
}

fn explore_word(
  all: Neighbors,
  edit routes: [Route?],
  edit reached: List<Word>,
  goal: Word,
  word: Word,
  ring: Size,
) {
  proved require is_ring(routes, ring + 1, reached)
    and leads_to(routes, goal)
    and routes[word]?.length == ring
  claim leads_to(routes, goal) and only_adds(old routes, routes, ring + 1)
  claim is_ring(routes, ring + 1, reached)
  claim count_unreached(routes) + reached.size <= count_unreached(old routes) + (old reached).size
  claim every other: Word {
    if is_step(word, other) { routes[other] is not none }
  }

  neighbors = all.of(word)
  for done, other in neighbors {
    invariant leads_to(routes, goal) and only_adds(old routes, routes, ring + 1)
    invariant is_ring(routes, ring + 1, reached)
    invariant every earlier in neighbors[..done] { routes[earlier] is not none }
    invariant count_unreached(routes) + reached.size
      <= count_unreached(old routes) + (old reached).size

    if routes[other] is none {
      routes[other] = Route { length: ring + 1, next: word }
      reached.push(other)
    }
  }
}

spec fn only_adds(before: [Route?], after: [Route?], length: Int) -> Bool {
  before.size == word_count and after.size == word_count and every word: Word {
    after[word] == before[word] or (before[word] is none and after[word]?.length == length)
  }
}

// The number of steps in a shortest ladder to the goal, or none if there's no ladder.
pub fn Ladders.steps_from(self, word: Word) -> Size? { @routes[word]?.length }

pub spec fn is_ladder(rungs: [Word], from: Word, to: Word) -> Bool {
  rungs.size > 0
    and rungs[0] == from
    and rungs[rungs.size - 1] == to
    and every i in 1..rungs.size { is_step(rungs[i - 1], rungs[i]) }
}

// Wherever `steps_from` gives a number, there's a ladder with that many steps.
pub spec fn ladder_from(ladders: Ladders, word: Word, steps: Size) -> [Word] {
  require ladders.steps_from(word) == steps
  decreases steps
  claim is_ladder(result, word, ladders.goal) and result.size == steps + 1

  if steps > 0 and ladders.routes[word] is some(route) {
    [word] + ladder_from(ladders, route.next, steps - 1)
  } else {
    [word]
  }
}

// Wherever there's a ladder, `steps_from` gives a number, and it's no more than that ladder's.
pub proof fn no_ladder_is_shorter(ladders: Ladders, rungs: [Word], word: Word) {
  require is_ladder(rungs, word, ladders.goal)
  claim ladders.steps_from(word) is some(steps) and steps <= rungs.size - 1

  if rungs.size > 1 { no_ladder_is_shorter(ladders, rungs[1..], rungs[1]) }
}
