// What a day's shopping came to.
import ./day { Day, Visit }
import ./market { Stall }
import ./words { Word }

pub table Verdict | stars: Size | label: Str {
  steal           | 3           | "A steal"
  bargain         | 2           | "A bargain"
  fair            | 1           | "A fair price"
  fleeced         | 0           | "Fleeced"
}

// A bargain is at least halfway from the asking price to the best one.
pub fn verdict(asked: Int, best: Int, paid: Int) -> Verdict {
  // There's a star for beating the ask, one for getting halfway, and one for the best price.
  claim if best < asked {
    result.stars == Int(paid < asked) + Int(2 * paid <= asked + best) + Int(paid <= best)
  }

  if paid <= best { return :steal }
  if paid >= asked { return :fleeced }
  if paid - best <= asked - paid { :bargain } else { :fair }
}

pub fn Verdict.star_text(self) -> Text { "★".repeat(@stars) + "☆".repeat(3 - @stars) }

pub data Line {
  key stall: Stall,
  ask: Word,
  agreed: Word,
  asked: Int,
  paid: Int,
  best: Int,
  tries: Int,
  has_tip: Bool,
}

pub fn Line.verdict(self) -> Verdict { verdict(@asked, @best, @paid) }

// The help that the shopper had, such as "3 tries, with a tip", or nothing if there was none.
pub fn Line.help(self) -> Text {
  var notes = List<Text>()
  if @tries > 1 { notes.push("{@tries} tries") }
  if @has_tip { notes.push("with a tip") }
  notes.join(", ")
}

pub data Receipt { market: Int, lines: List<Line>, asked: Int, paid: Int, best: Int }

pub fn Receipt.new(day: Day) -> Receipt {
  claim result.market == day.market.number and result.lines.size == day.purchases.size
  claim every place, purchase in day.purchases {
    line = result.lines[place]
    line.stall == purchase.stall
      and line.agreed == purchase.haggle.offer
      and line.paid == day.market.prices().of_word(line.agreed)
      and line.ask == day.market.openings[place].ask
      and line.asked == day.market.prices().of_word(line.ask)
      and line.best == day.market.prices().of_word(purchase.best.ask)
      and (line.tries, line.has_tip) == (purchase.tries, purchase.has_tip)
  }

  // Nobody has beaten the best price, and nobody is praised for paying the first ask or more.
  claim every line in result.lines {
    line.best <= line.paid and (line.verdict().stars > 0) == (line.paid < line.asked)
  }

  claim result.paid == result.lines.sum(line => line.paid)
  claim result.asked == result.lines.sum(line => line.asked)
  claim result.best == result.lines.sum(line => line.best)

  lines = day.purchases.map(line_for)
  Receipt {
    market: day.market.number,
    asked: lines.sum(line => line.asked),
    paid: lines.sum(line => line.paid),
    best: lines.sum(line => line.best),
    lines,
  }
}

fn line_for(visit: Visit) -> Line {
  Line {
    stall: visit.stall,
    ask: visit.opening.ask,
    agreed: visit.haggle.ask,
    asked: visit.asking_price(),
    paid: visit.haggle.prices.of_word(visit.haggle.ask),
    best: visit.best_price(),
    tries: visit.tries,
    has_tip: visit.has_tip,
  }
}

// The result as a message for a friend. It leaves out the words, which would spoil the market.
pub fn Receipt.boast(self) -> Text {
  var text = "Meet Me at a Word, market no. {@market}\n"
  for line in @lines {
    help = if line.help().is_empty() { "" } else { " ({line.help()})" }
    text.add("{line.verdict().star_text()} {line.stall.item}: {line.paid}{help}\n")
  }

  text + "I paid {@paid} coins. The best possible is {@best}."
}
