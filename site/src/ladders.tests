import graph
import ./neighbors { neighbors_of }
import ./words { listed }

fn steps_between(from: Str, to: Str) -> Size? { Ladders.to(listed(to)).steps_from(listed(from)) }

expect steps_between("SAND", "SAND") == 0
expect steps_between("BAND", "SAND") == 1
expect steps_between("GOLD", "SAND") == 4
expect steps_between("RUBY", "TWIG") == 10

test "every listed word has a ladder to every other" {
  ladders = Ladders.to(listed("GOLD"))
  for word in 0..word_count { expect ladders.steps_from(word) is not none }
}

test "the lengths agree with Stet's own graph search" {
  steps = graph.Graph.filled_by(word_count, (edges, word) => edges.add_all(neighbors_of(word)))
  goal = listed(each("SAND", "TWIG"))
  ladders = Ladders.to(goal)
  for word in 0..word_count by 7 {
    path = steps.shortest_path(word, other => other == goal) else panic("there's no path")

    // That search always takes a step, so from the goal itself it goes out and back.
    expect ladders.steps_from(word) == if word == goal { 0 } else { path.size - 1 }
  }
}
