// One haggle, from the opening offers to the word at which they meet.
import ./distances { distance, is_nearer, ladders_measure_distance }
import ./ladders { Ladders, is_ladder, ladder_from, no_ladder_is_shorter }
import ./merchant { concession, is_concession }
import ./prices { Prices }
import ./rules {
  every_beginning_keeps_the_rules, is_allowed, keeps_the_rules, offer_after, replay, standing_after,
  tea_for,
}
import ./words { Word, is_step }

// What an offer does to the ladder, and how much of the merchant's patience that takes. Without
// this cost, a shopper could lead the merchant all the way to the cheapest word in the list.
pub table Stride | cost: Size {
  closer         | 0
  sideways       | 1
  back           | 2
}

pub const walking_cost = 1

pub type Move = offer(Word) | walk_away
pub type Refusal = already_agreed | not_one_letter | out_of_patience

// The shopper's move, and the merchant's answer. There's none if the shopper named the asking word.
pub data Round { move: Move, cost: Size, answer: Word? }

// All that decides how a haggle can go on. It's much cheaper to copy than a Haggle is.
pub data Standing { ask: Word, offer: Word, patience: Size }

pub type Haggle {
  pub readonly prices: Prices,
  pub readonly ask: Word,
  pub readonly offer: Word,
  // The number of steps in a shortest ladder from the ask to the offer.
  pub readonly gap: Size,
  pub readonly patience: Size,
  // How things stood before the first round.
  pub readonly start: Standing,
  pub readonly rounds: List<Round> = [],
  to_offer: Ladders,
}
  claim @to_offer.goal == @offer and @to_offer.steps_from(@ask) == @gap
  // These two let a haggle be played again from its start, with just the same outcome.
  claim @to_offer == Ladders.to(@offer)
  claim distance(@start.ask, @start.offer) is not none
  // The rounds are a whole and true record: each kept the rules, and they lead from the start to
  // here.
  claim replay(@prices, @start, @rounds)
    == Standing { ask: @ask, offer: @offer, patience: @patience }

// Returns none if there's no ladder between the two words. This is the only way to begin a haggle.
pub fn Haggle.open(prices: Prices, ask: Word, offer: Word, patience: Size) -> Haggle? {
  claim (result is none) == (distance(ask, offer) is none)
  claim if result is some(haggle) {
    haggle.standing() == Standing { ask, offer, patience }
      and haggle.prices == prices
      and haggle.gap == distance(ask, offer)
      and haggle.rounds.is_empty()
  }

  to_offer = Ladders.to(offer)
  gap = try to_offer.steps_from(ask)
  Haggle { prices, ask, offer, gap, patience, start: Standing { ask, offer, patience }, to_offer }
}

pub fn Haggle.standing(self) -> Standing {
  Standing { ask: @ask, offer: @offer, patience: @patience }
}

// Whether this haggle began where that one did, at the same prices. By the claim on its rounds, it
// has then got here by the rules.
pub spec fn Haggle.comes_from(self, opening: Haggle) -> Bool {
  @start == opening.start and @prices == opening.prices
}

pub fn Haggle.is_agreed(self) -> Bool { @ask == @offer }

pub fn Haggle.price_agreed(self) -> Int? {
  claim (result is not none) == (@gap == 0)
  claim if result is some(price) {
    price == @prices.of_word(@ask) and price == @prices.of_word(@offer)
  }

  if @is_agreed() { @prices.of_word(@ask) } else { none }
}

pub fn stride(gap_before: Size, gap_after: Size) -> Stride {
  if gap_after < gap_before { :closer } else if gap_after == gap_before { :sideways } else { :back }
}

// Makes the shopper's move, and the merchant's answer to it.
pub fn Haggle.play(edit self, move: Move) fails Refusal {
  claim never panics
  claim terminates
  claim if fails { identical(self, old self) }
  claim @prices == old @prices and @start == old @start

  // Every move that the rules allow is heard, and no other.
  claim succeeds == is_allowed(old @standing(), move)

  // It adds one round, which says just what was offered, charged and answered.
  claim if succeeds {
    @rounds.last() is some(round)
      and @rounds == old @rounds + [round]
      and round.move == move
      and keeps_the_rules(@prices, old @standing(), round)
      and @standing() == standing_after(old @standing(), round)
  }

  // A deal is final.
  claim if old @is_agreed() { fails }

  // The merchant answers by the rule, unless the shopper has just named the asking word.
  claim if succeeds {
    if @offer == old @ask {
      @ask == old @ask
    } else {
      is_concession(@prices, old @ask, @offer, @ask)
    }
  }

  claim if succeeds and move is :offer(word) { @offer == word and is_step(old @offer, word) }
  claim if move is :walk_away { succeeds == (old @gap > 0 and old @patience > 0) }
  claim if succeeds and move is :walk_away {
    @offer == old @offer and @gap == old @gap - 1 and @patience == old @patience - 1
  }

  // A step closer is never refused, and never charged for.
  claim if move is :offer(word)
      and is_step(old @offer, word)
      and is_nearer(old @ask, word, old @offer) {
    succeeds and @patience == old @patience
  }

  // The shopper is never stuck, even when the merchant has no patience left.
  claim if old @gap > 0 and move is :offer(word) and word == nearer_offer(old self) { succeeds }

  // Nobody can haggle forever.
  claim if succeeds {
    @patience <= old @patience and @gap + @patience < old @gap + old @patience
  }

  if @is_agreed() { fail Refusal.already_agreed }
  if move is :offer(word) and not is_step(@offer, word) { fail Refusal.not_one_letter }
  (to_offer, gap, cost) = @weigh(move)
  proof if move is :offer(_) { gap_after_an_offer(self, to_offer) }
  if cost > @patience { fail Refusal.out_of_patience }

  answer = if gap > 0 { some(concession(@prices, to_offer, @ask)) } else { none }
  (@offer, @gap, @to_offer) = (to_offer.goal, gap, to_offer)
  if answer is some(word) { (@ask, @gap) = (word, gap - 1) }
  @patience -= cost
  @rounds.push(Round { move, cost, answer })
}

// How things would stand after the move, or none if it would be refused.
pub fn Haggle.after(self, move: Move) -> Haggle? {
  claim (result is not none) == is_allowed(@standing(), move)

  // A preview is this haggle with that one move added, so it's what playing the move would give.
  claim if result is some(next) {
    next.comes_from(self)
      and next.rounds.last() is some(round)
      and round.move == move
      and next.rounds == @rounds + [round]
  }

  var next = self
  next.play(move) catch _ { return none }
  next
}

// How things stood before the last move, which is found by making the others again.
pub fn Haggle.before_last_move(self) -> Haggle {
  proved require not @rounds.is_empty()
  claim never panics
  claim result.comes_from(self) and result.rounds == @rounds[..@rounds.size - 1]

  var earlier = Haggle.open(@prices, @start.ask, @start.offer, @start.patience)
    else panic("this haggle was opened so")
  for count, round in @rounds[..@rounds.size - 1] {
    invariant earlier.comes_from(self) and earlier.rounds == @rounds[..count]

    proof every_beginning_keeps_the_rules(@prices, @start, @rounds, count + 1)
    prove @rounds[..count + 1][..count] == @rounds[..count]
    prove keeps_the_rules(@prices, earlier.standing(), round)
    earlier.play(round.move) catch _ { panic("this move was allowed the first time") }
    prove earlier.rounds.last() == round
  }

  earlier
}

// The ladders to the shopper's word after this move, the gap that it leaves, and the tea it costs.
fn Haggle.weigh(self, move: Move) -> (Ladders, Size, Size) {
  proved require @gap > 0 and if move is :offer(word) { is_step(@offer, word) }
  claim result.0.goal == offer_after(@standing(), move) and result.0.steps_from(@ask) == result.1
  claim result.2 == tea_for(@standing(), move)

  :offer(word) = move else return (@to_offer, @gap, walking_cost)
  to_word = Ladders.to(word)
  proof ladders_measure_distance(@to_offer)
  proof ladders_measure_distance(to_word)
  proof gap_after_an_offer(self, to_word)
  gap = to_word.steps_from(@ask) else panic("one more step extends the ladder")
  (to_word, gap, stride(@gap, gap).cost)
}

// In every haggle, opening or not, there's a ladder of `gap` steps between the two words, and none
// that's shorter.
pub proof fn gap_is_the_shortest_ladder(haggle: Haggle, other: [Word]) {
  spec rungs = ladder_from(haggle.to_offer, haggle.ask, haggle.gap)
  claim is_ladder(rungs, haggle.ask, haggle.offer) and rungs.size == haggle.gap + 1
  claim if is_ladder(other, haggle.ask, haggle.offer) { other.size >= rungs.size }

  if is_ladder(other, haggle.ask, haggle.offer) {
    no_ladder_is_shorter(haggle.to_offer, other, haggle.ask)
  }
}

// The rung that's next to the offer on a shortest ladder.
pub spec fn nearer_offer(haggle: Haggle) -> Word {
  require haggle.gap > 0
  claim is_step(haggle.offer, result)

  ladder_from(haggle.to_offer, haggle.ask, haggle.gap)[haggle.gap - 1]
}

// A new offer lengthens the ladder by a step at most, and the nearer offer shortens it.
proof fn gap_after_an_offer(haggle: Haggle, to_word: Ladders) {
  require is_step(haggle.offer, to_word.goal) and haggle.gap > 0
  claim to_word.steps_from(haggle.ask) is some(gap)
    and gap <= haggle.gap + 1
    and (to_word.goal != nearer_offer(haggle) or gap < haggle.gap)

  rungs = ladder_from(haggle.to_offer, haggle.ask, haggle.gap)
  no_ladder_is_shorter(to_word, rungs + [to_word.goal], haggle.ask)
  if to_word.goal == nearer_offer(haggle) {
    no_ladder_is_shorter(to_word, rungs[..haggle.gap], haggle.ask)
  }
}
