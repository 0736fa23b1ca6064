// What the merchants say, and how they look as they say it.
import ./day { Visit }
import ./haggle { Round }
import ./market { Stall }

pub type Mood = content | wary | cross | pleased

pub fn mood(visit: Visit) -> Mood {
  if visit.haggle.is_agreed() { return :pleased }
  if visit.haggle.patience == 0 { return :cross }
  if visit.haggle.patience < visit.opening.patience { :wary } else { :content }
}

// Each remark leads up to the merchant's word, which is shown after it.
pub fn remark(visit: Visit) -> Text {
  haggle = visit.haggle
  round = haggle.rounds.last() else return pitch(visit.stall)
  if haggle.is_agreed() { return farewell(visit.stall) }
  if haggle.patience == 0 and round.cost > 0 {
    return "That was the last of my tea. No more games:"
  }

  reply(round, haggle.rounds.size)
}

fn reply(round: Round, number: Size) -> Str {
  if round.move is :walk_away {
    return ["Don’t go! Suppose I said…", "Wait, come back! For you…"][number % 2]
  }

  match round.cost {
    0 => ["You drive a hard bargain.", "Now we’re talking. Let’s say…", "It pains me, but…"][number
      % 3]
    1 => ["You’re going round in circles.", "That’s no nearer. Still…"][number % 2]
    else => "You’re going backward! Oh, very well…"
  }
}

table pitch(stall: Stall) -> Str {
  :rug      => "Forty knots to the inch, and hardly flown. Yours for…"
  :teapot   => "I was raised in this teapot. I couldn’t take less than…"
  :lantern  => "Who needs a lantern? Not I. But you do, so…"
  :lute     => "Its last owner hasn’t even missed it yet. A mere…"
  :spyglass => "It has seen seven seas, and most of an eighth. I want…"
}

table farewell(stall: Stall) -> Str {
  :rug      => "Done! That’s a weight off my back."
  :teapot   => "Done! Do rinse it first."
  :lantern  => "Done! One of us has been very wise."
  :lute     => "Done! And you never saw me."
  :spyglass => "Done! Give me your flipper on it."
}
