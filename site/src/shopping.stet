// The page's state: which market the shopper is at, and how far the day has got.
import locale
import router
import ./day { Day }
import ./drafts { Draft, blank_draft, choices_in }
import ./haggle { Move }
import ./market { MarketNumber, market_on }
import ./receipt { Receipt }
import ./words { Letter, Position }

pub var day = Day(linked_market() else todays_market())
pub var draft = Draft {}

pub live receipt = Receipt(@day)
pub live is_haggling = @day.visit is some(visit) and not visit.haggle.is_agreed()
pub live choices = @day.visit.map(visit => choices_in(visit.haggle)) else []
pub live choice = @choices.first_where(choice => choice.draft == @draft)

// The haggle as it would stand after the draft, if the merchant would hear it.
pub live preview = if @choice is some(choice) {
  @day.visit?.haggle.after(:offer(choice.word))
} else {
  none
}

pub fn pick_position(position: Position) {
  @draft = Draft { position }
  Window.focus("position-{position}")
}

// The letter's key takes the focus, so that Enter presses it again, which makes the offer.
pub fn pick_letter(letter: Letter) {
  @draft.letter = letter
  Window.focus("key-{Char(letter)}")
}

pub fn offer_draft() {
  if @choice is some(choice) { play(:offer(choice.word)) }
}

pub fn walk_away() { play(:walk_away) }

pub fn start_over() {
  @day.start_over()
  begin_turn()
}

pub fn take_tip() { @day.take_tip() }

pub fn pay() {
  @day.pay()
  begin_turn()
}

fn play(move: Move) {
  // A move that's refused changes nothing, and the counter is already saying why.
  @day.play(move) catch _ { return }
  begin_turn()
}

fn begin_turn() {
  @draft = blank_draft(@choices)
  if @is_haggling { Window.focus("position-{@draft.position}") }
}

fn linked_market() -> MarketNumber? { MarketNumber.of(try router.query("market")?.to_int()) }

fn todays_market() -> MarketNumber { locale.local_date(Clock.now()).map(market_on) else 1 }
