// A market is a day's letter prices, and the opening offers at each of its stalls. They all follow
// from its number, so friends who visit the same market get the same haggles.
import random { Rng }
import time
import ./bargains { can_be_beaten_down, has_a_bargain }
import ./haggle { Haggle }
import ./ladders { Ladders }
import ./prices { Prices }
import ./words { Word, listed }

// `gap` is the length of the opening ladder, and `asks` has the words that the merchant may open
// at.
pub table Stall | merchant: Str | item: Str       | gap: Size | patience: Size | asks: Str {
  rug           | "Humphrey"    | "Woven rug"     | 4         | 3              | "GOLD"
  teapot        | "Lily"        | "Glazed teapot" | 5         | 2              | "JADE MINT CASH FARM PONY"
  lantern       | "Minerva"     | "Brass lantern" | 5         | 4              | "MOON STAR WISH SOUL"
  lute          | "Reynard"     | "Walnut lute"   | 6         | 3              | "FAME LOVE SILK KING RING"
  spyglass      | "Barnaby"     | "Old spyglass"  | 7         | 4              | "SHIP GEMS RUBY LOOT LAND"
}

const lowly_offers = "DUST LINT SOOT JUNK RAGS CLAY MOSS PEAS RUST CORK SOCK BEAN TWIG SUDS BONE "
  + "HUSK MUCK PEEL SALT OATS FLEA RIND WORM WEED SLUG GRIT SPUD SLOP BRAN DIRT LEAF STUB"

// An opening ask should be at least this much dearer than the offer, or there's little to haggle
// over.
const fair_markup = 6

pub type MarketNumber = Int where it >= 1

// `openings` has a haggle for each stall, in order.
pub type Market { pub readonly number: MarketNumber, pub readonly openings: List<Haggle> }
  where openings.size == Stall.all.size
  claim are_fresh(@openings, @openings[0].prices)
  // Every merchant can be beaten down.
  claim every opening in @openings { has_a_bargain(opening) }

// Each haggle is at these prices, with no move made yet and all of its stall's tea.
spec fn are_fresh(openings: [Haggle], prices: Prices) -> Bool {
  every place, opening in openings {
    opening.prices == prices
      and opening.rounds.is_empty()
      and Stall.all.get(place)?.patience == opening.patience
  }
}

pub fn Market.prices(self) -> Prices { @openings[0].prices }

// The date of market 1.
const first_day = time.Date { year: 2027, month: 1, day: 1 }

pub fn market_on(date: time.Date) -> MarketNumber {
  max(date.day_number() - first_day.day_number(), 0) + 1
}

pub fn date_of(market: MarketNumber) -> time.Date {
  first_day.plus_days(market - 1) else panic("that market is after the end of the calendar")
}

pub fn Market.new(number: MarketNumber) -> Market {
  claim result.number == number

  var rng = random.new(number)

  // About one shuffle in five makes every stall worth a haggle, so this soon ends.
  loop {
    prices = Prices.shuffled(edit rng)
    openings = open_stalls(prices, edit rng) else continue
    if openings.all(opening => can_be_beaten_down(opening)) { return Market { number, openings } }
  }
}

fn open_stalls(prices: Prices, edit rng: Rng) -> List<Haggle>? {
  claim if result is some(openings) { are_fresh(openings, prices) }

  var openings = List<Haggle>()
  for stall in Stall.all {
    fair_pairs = stall_pairs[Int(stall)].filter(((ask, offer)) => {
      markup(prices, ask, offer) >= fair_markup and openings.all(earlier => earlier.offer != offer)
    })

    (ask, offer) = try rng.choice(fair_pairs)
    openings.push(try Haggle.open(prices, ask, offer, stall.patience))
  }

  openings
}

// The build works these out, so that the page needn't at each shuffle.
const stall_pairs = Stall.all.map(pairs_for)

// The asks and offers that are the right number of steps apart for this stall.
fn pairs_for(stall: Stall) -> List<(Word, Word)> {
  offers = word_set(if stall == :rug { "SAND" } else { lowly_offers })
  var pairs = List<(Word, Word)>()
  for ask in word_set(stall.asks) {
    to_ask = Ladders.to(ask)
    for offer in offers {
      if to_ask.steps_from(offer) == stall.gap { pairs.push((ask, offer)) }
    }
  }

  pairs
}

fn markup(prices: Prices, ask: Word, offer: Word) -> Int {
  prices.of_word(ask) - prices.of_word(offer)
}

fn word_set(text: Str) -> List<Word> { text.words().list().map(listed) }
