// The page's state: which market the shopper is at, and how far the day has got.
import locale
import router
import storage
import widgets/toasts
import ./backup { Backup }
import ./day { Day }
import ./drafts { Draft, blank_draft, choices_in }
import ./haggle { Move }
import ./market { MarketNumber, market_on }
import ./receipt { Receipt }
import ./saving { Diary, Entry, LateMarkets, TakeBacks, has_more_bought, resume, saved_visits }
import ./streaks { Streaks }
import ./words { Letter, Position }

live diary = storage.slot("diary", Diary {}, on.outside_change: catch_up())
live late_markets = storage.slot("late", LateMarkets {})
live take_backs = storage.slot("taken_back", TakeBacks {}, on.outside_change: catch_up())

// The days that an open tab has saved its own over, so that their tabs can say what became of them.
live overruled = storage.slot("overruled", Diary {})

// Days are read from this, and not from the diary itself, which may have lost its marks.
pub live saved_days =
  @diary.value.with_take_backs(@take_backs.value).with_late_marks(@late_markets.value.numbers)

pub live is_diary_unreadable = @diary.is_unreadable

pub var today: MarketNumber = todays_market()
pub var day: Day = day_at(addressed_market())

// What this tab last read or saved of its day. If storage is cleared, this still knows whether the
// day was begun in time.
var entry: Entry = @saved_days.entry_at(@day.market.number)

// Whether another tab has saved a day with fewer things bought, as it may once storage is cleared.
live is_ahead = @saved_days.markets.get(@day.market.number) is some(saved)
  and has_more_bought(@day.market.number, @entry.visits, saved)

pub live is_today = @day.market.number == @today
pub live market_to_finish = @saved_days.latest_unfinished(@today)

pub live known_days = @saved_days.with_open_day(@day.market.number, @entry)
pub live streaks = Streaks(@known_days, @today)
pub live streak_line = if @is_today { @streaks.boast() } else { none }

pub live receipt = Receipt(@day)
pub live is_haggling = @day.visit is some(visit) and not visit.haggle.is_agreed()
pub live choices = @day.visit.map(visit => choices_in(visit.haggle)) else []

pub var draft: Draft = blank_draft(@choices)
pub live choice = @choices.first_where(choice => choice.draft == @draft)

// The haggle as it would stand after the draft, if the merchant would hear it.
pub live preview = if @choice is some(choice) {
  @day.visit?.haggle.after(:offer(choice.word))
} else {
  none
}

// Opening a market saves nothing, so one that's only looked at stays out of the diary.
task follow_address {
  restart on router.url

  claim never uses Storage.set

  open_addressed_market()
}

// One long sleep until midnight would end late if the device slept too, or its clock was changed.
task follow_calendar {
  claim never uses Storage.set

  loop {
    await sleep(20s)
    read_calendar()
  }
}

task keep_purchases {
  run while @is_ahead

  @diary.read_again()
  if @is_ahead { overrule_with(@entry) }
}

pub fn read_calendar() { @today = todays_market() }

pub fn open_addressed_market() {
  read_calendar()
  if addressed_market() != @day.market.number { load(day_at(addressed_market())) }
}

pub fn go_to_another_market() {
  // These numbers are centuries away, so none of them spoils a market that's soon to come.
  router.push("?market={100_000 + Random.below(900_000)}")
}

pub fn pick_position(position: Position) {
  @draft = Draft { position }
  Window.focus("position-{position}")
}

// The letter's key takes the focus, so that Enter presses it again, which makes the offer.
pub fn pick_letter(letter: Letter) {
  @draft.letter = letter
  Window.focus("key-{Char(letter)}")
}

pub fn offer_draft() {
  if @choice is some(choice) { play(:offer(choice.word)) }
}

pub fn walk_away() { play(:walk_away) }

pub fn start_over() {
  @day.start_over()
  save()
  begin_turn()
}

pub fn take_back() {
  if not @day.take_back() { return }
  save()
  begin_turn()
}

pub fn take_tip() {
  @day.take_tip()
  save()
}

pub fn pay() {
  @day.pay()
  save()
  begin_turn()
}

fn play(move: Move) {
  // A move that's refused changes nothing, and the counter is already saying why.
  @day.play(move) catch _ { return }
  save()
  begin_turn()
}

fn begin_turn() {
  @draft = blank_draft(@choices)
  if @is_haggling { Window.focus("position-{@draft.position}") }
}

fn day_at(market: MarketNumber) -> Day { resume(market, @saved_days.visits_to(market)) }

fn save() {
  // A step just after midnight can come before the calendar is next read.
  read_calendar()
  (market, stepped) = (@day.market.number, @day)
  next = @entry.after_step(saved_visits(stepped), market, @today)

  // `value` is what this tab has heard of, until it's read again.
  known = @diary.value.visits_to(market)
  @diary.read_again()

  // A tab that overrules this day removes its mark, which has to be there by the time it hears.
  if next.is_late and not @diary.value.has_news(market, known) {
    _ = @late_markets.change(it => it.numbers.add(market))
  }

  if @diary.change(it => it.record(market, known, next)) {
    if next.visits.any(visit => visit.has_taken_back) {
      @take_backs.change(it => it.add(market, next.visits))
    }
  } else if @is_ahead {
    overrule_with(next)
  } else {
    load(day_at(market))
    return say_step_was_dropped()
  }

  // Any news in the diary, even of another market, has run catch_up, which undid the step.
  (@day, @entry) = (stepped, next)
}

fn say_step_was_dropped() {
  toasts.show("Another tab got there first, so that step wasn’t taken.")
}

fn overrule_with(own: Entry) {
  market = @day.market.number
  rival = @saved_days.entry_at(market)
  @overruled.change(it => it.put(market, rival))

  var days = Diary {}
  days.put(market, own)
  overwrite(days)
}

pub fn bring_back(backup: Backup) {
  @diary.read_again()
  lost = backup.days_lost_by(@saved_days)
  if lost.markets.is_empty() { return }
  overwrite(lost)
  catch_up()
}

// Saves these days in place of whatever is at their markets.
fn overwrite(days: Diary) {
  // Another tab reads a day when the diary changes, so a mark that's to go has to be gone by then.
  @late_markets.change(it => {
    it.numbers.retain(market => not days.markets.has(market))
    it.numbers.add_all(days.late)
  })

  @diary.change(it => {
    for market, visits in days.markets {
      it.put(market, Entry { visits, is_late: days.late.has(market) })
    }
  })

  @take_backs.change(it => {
    for market, visits in days.markets { it.add(market, visits) }
  })
}

// Follows what another tab has done at this market, or what the backup has brought back.
fn catch_up() {
  market = @day.market.number
  if not @saved_days.markets.has(market) or @is_ahead { return }

  // The tab that overruled this one wrote these first, but they may not have been heard of yet.
  @overruled.read_again()
  @late_markets.read_again()
  was_overruled = @overruled.value.markets.get(market) == @entry.visits
  @entry = @saved_days.entry_at(market)
  if @entry.visits == saved_visits(@day) { return }

  // Saved moves that no longer fit can come to the same day, and then the draft should stay.
  resumed = day_at(market)
  if resumed == @day { return }
  load(resumed)
  if was_overruled { say_step_was_dropped() }
}

fn load(take resumed: Day) {
  @day = resumed
  @entry = @saved_days.entry_at(@day.market.number)
  @draft = blank_draft(@choices)
}

fn addressed_market() -> MarketNumber { linked_market() else @today }

fn linked_market() -> MarketNumber? { MarketNumber.of(try router.query("market")?.to_int()) }

fn todays_market() -> MarketNumber { locale.local_date(Clock.now()).map(market_on) else 1 }
