// The page's state: which market the shopper is at, and how far the day has got.
import locale
import router
import ./day { Day }
import ./drafts { Draft, choices_in }
import ./haggle { Move }
import ./market { MarketNumber, market_on }
import ./receipt { Receipt }
import ./words { Letter, Position }

pub var day = Day(linked_market() else todays_market())
pub var draft = Draft {}

pub live receipt = Receipt(@day)
pub live choices = @day.visit.map(visit => choices_in(visit.haggle)) else []
pub live choice = @choices.first_where(choice => choice.draft == @draft)

// The haggle as it would stand after the draft, if the merchant would hear it.
pub live preview = if @choice is some(choice) {
  @day.visit?.haggle.after(:offer(choice.word))
} else {
  none
}

pub fn pick_position(position: Position) { @draft = Draft { position } }

pub fn pick_letter(letter: Letter) { @draft.letter = letter }

pub fn offer_draft() {
  if @choice is some(choice) { play(:offer(choice.word)) }
}

pub fn walk_away() { play(:walk_away) }

pub fn start_over() {
  @day.start_over()
  begin_turn()
}

pub fn take_tip() { @day.take_tip() }

pub fn pay() {
  @day.pay()
  begin_turn()
}

fn play(move: Move) {
  // A move that's refused changes nothing, and the counter is already saying why.
  @day.play(move) catch _ { return }
  begin_turn()
}

// Points at a letter that's worth changing, so that the price board always has something lit.
fn begin_turn() {
  pick_position(@choices.min_by(choice => choice.stride.cost)?.draft.position else 0)
}

fn linked_market() -> MarketNumber? { MarketNumber.of(try router.query("market")?.to_int()) }

fn todays_market() -> MarketNumber { locale.local_date(Clock.now()).map(market_on) else 1 }
