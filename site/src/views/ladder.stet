// A rope ladder that's also a chart: each word hangs at its price, with cheap ones to the left.
import ../day { Visit }
import ../haggle { Haggle }
import ../rungs { Rung, rungs_of }
import ../words { Word, spell }

const width = 440
const height = 580
const margin = 56
const half_rung = 60
const coin_x = 42
const widest_spacing = 100
const note_gap = 4
const tea_width = 52
const walked_width = 62

data Point { x: Int, y: Int }

// A word costs from 4 to 36, and this leaves just enough room for a rung at either end.
fn x_of(price: Int) -> Int { 62 + price * 10 }

// It's the coin at the end of a rung that lines up with the scale.
fn middle_of_rung(haggle: Haggle, word: Word) -> Int { x_of(haggle.prices.of_word(word)) - coin_x }

// Rungs that were named after the first `rounds_played` are drawn as a preview.
pub view Ladder(visit: Visit, haggle: Haggle, rounds_played: Size) {
  live rungs = rungs_of(visit.opening, haggle)
  live points = places(@rungs, haggle)

  <svg class="ladder" viewBox="0 0 {width} {height}" role="img" aria-label={describe(@rungs)}>
    <PriceScale best={visit.best_price()}/>
    for side in [-1, 1] {
      <g transform="translate({side * (half_rung - 10)})">
        <path class="rope" d={rope_through(@points)}/>
        <path class="rope twist" d={rope_through(@points)}/>
      </g>
    }
    for index, point in @points key index {
      <g transform="translate({point.x} {point.y})">
        if @rungs[index] is some(rung) {
          <Plank
            rung={rung}
            price={haggle.prices.of_word(rung.word)}
            is_preview={rung.round > rounds_played}
          />
        } else {
          <rect class="missing" x={-half_rung} y="-7" width={2 * half_rung} height="14" rx="7"/>
        }
      </g>
    }
  </svg>
}

view PriceScale(best: Int) {
  for price in 5..=35 by 5 {
    <path class="rule" d="M{x_of(price)} 24 V{height - 28}"/>
    <text class="tick" x={x_of(price)} y="16">"{price}"</text>
  }
  <text class="tick" x="62" y="16">"coins"</text>
  <g class="best" transform="translate({x_of(best)})">
    <path d="M0 24 V{height - 24}"/>
    <text y={height - 8}>"Best price: {best}"</text>
  </g>
}

view Plank(rung: Rung, price: Int, is_preview: Bool) {
  <g class="plank {rung.side.name}" class.preview={is_preview}>
    <rect x={-half_rung} y="-17" width={2 * half_rung} height="34" rx="7"/>
    <text class="word" x="-17" y="6">{spell(rung.word)}</text>
    <circle cx={coin_x} r="13"/>
    <text class="price" x={coin_x} y="5">"{price}"</text>
    if rung.tea > 0 { <Note rung={rung} price={price}/> }
  </g>
}

// A note is written on a tag, which hides any rope or green line behind it.
view Note(rung: Rung, price: Int) {
  length = tea_width + if rung.is_walked { walked_width } else { 0 }

  <g class="note" transform="translate({start_of_note(price, length)})">
    <rect y="-12" width={length} height="24" rx="7"/>
    if rung.is_walked {
      <text class="walked" x={walked_width / 2 + note_gap} y="5">"walked"</text>
    }
    <text class="tea" x={length - tea_width / 2} y="5">"{rung.tea} tea"</text>
  </g>
}

// A note goes on whichever side of its rung has more room.
fn start_of_note(price: Int, length: Int) -> Int {
  if price < 20 { half_rung + note_gap } else { -half_rung - note_gap - length }
}

// The rungs that nobody has reached are spread evenly between the ask and the offer.
fn places(rungs: [Rung?], haggle: Haggle) -> List<Point> {
  steps = max(rungs.size - 1, 1)
  spacing = min((height - 2 * margin) / steps, widest_spacing)
  (ask_x, offer_x) = (middle_of_rung(haggle, haggle.ask), middle_of_rung(haggle, haggle.offer))
  var points = List<Point>(), x = 0
  for index, rung in rungs {
    x = if rung is some(named) {
      middle_of_rung(haggle, named.word)
    } else {
      x + (offer_x - ask_x) / haggle.gap
    }

    points.push(Point { x, y: (height - steps * spacing) / 2 + index * spacing })
  }

  points
}

// A curve that passes straight down through each point.
fn rope_through(points: [Point]) -> Text {
  var path = "M{points[0].x} {points[0].y - 24} v24"
  for index in 1..points.size {
    (from, to) = (points[index - 1], points[index])
    halfway = (from.y + to.y) / 2
    path.add(" C{from.x} {halfway} {to.x} {halfway} {to.x} {to.y}")
  }

  path + " v24"
}

fn describe(rungs: [Rung?]) -> Text { rungs.map(describe_rung).join(", ") }

fn describe_rung(rung: Rung?) -> Text {
  named = rung else return "blank"
  if named.is_walked { "{spell(named.word)} (walked)" } else { spell(named.word) }
}
