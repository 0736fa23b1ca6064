import test_tabs { BrowserTab, css, open_blank_tab, open_tab, wait }
import ./fixtures { best_moves, saved_purchases }
import ./playing {
  buy, clear_storage, clock_at, in_ledger, kill_and_reopen, local_texts, make_moves, open_market,
  standing, text_of,
}

with test_tabs

test "a finished day outlasts a killed browser" with Clock = clock_at(8) {
  set_time_limit(120s)
  tab = open_market()
  make_moves(tab, best_moves[0])
  on_disk = local_texts(tab)
  tab.click("Pay 11 coins")
  buy(tab, best_moves[1..])
  kill_and_reopen(tab, on_disk)
  expect text_of(tab, ".total") == "Total paid 57"
  expect in_ledger(tab, 8) == "8 January, today, 15 of 15 stars, flawless; 1 day"
}

test "a late mark and a used take-back outlast a killed browser" with Clock = clock_at(12) {
  set_time_limit(120s)
  tab = open_market()
  buy(tab, best_moves[..1])
  make_moves(tab, "walk RUGS")
  tab.click("Take back")
  kill_and_reopen(tab, [])
  expect text_of(tab, ".basket b") == "11" and tab.is_disabled("Taken back")
  expect standing(tab) == "PUNY, 24 coins against RAGS, with 1 tea"
  buy(tab, ["RUGS RUNS"])
  buy(tab, best_moves[2..])
  expect in_ledger(tab, 8) == "8 January, 15 of 15 stars, flawless, late; 0 days"
}

// The best day at market 8, as the release before there was a backup saved it.
fn best_diary() -> Text {
  "\{\"markets\":[[8,{json.encode(saved_purchases(best_moves))}]],\"late\":[]\}"
}

test "a day from the last release and a new one both outlast a killed browser"
    with Clock = clock_at(9) {
  tab = open_blank_tab()
  tab.store(:local, "diary", best_diary())
  tab.visit("/")
  tab.click("Walk away")
  kill_and_reopen(tab, [("diary", best_diary())])
  expect tab.name_of(css(".ladder")).contains("walked") and tab.count(css(".glass.full")) == 2
  expect in_ledger(tab, 8) == "8 January, 15 of 15 stars, flawless; 1 day"
  expect in_ledger(tab, 9) == "9 January, today, 0 of 5 bought; 1 day"
}

// All that the page and the ledger show of market 8.
fn whole_day(tab: BrowserTab) -> Text { "{text_of(tab, ".basket, main")} {in_ledger(tab, 8)}" }

// These take every kind of step, and some that leave fewer moves than there were.
const presses: List<Text> = [
  "Walk away",
  "Ask for a tip",
  "Start over",
  "Walk away",
  "Take back",
  "Walk away",
  "Walk away",
  "Walk away",
  "BAND",
  "Pay",
  "Walk away",
]

fn press(tab: BrowserTab, step: Str) {
  match step {
    "Pay" => tab.click(css(".deal .primary"))
    "BAND" => make_moves(tab, step)
    else => tab.click(step)
  }
}

type PressCount = Int where 0 <= it <= presses.size

test "whichever saves a kill undoes, the day comes back as it was" (
  one: PressCount,
  other: PressCount,
  is_late: Bool,
) with Clock = clock_at(8) {
  set_time_limit(120s)
  (flushed, made) = (min(one, other), max(one, other))
  if is_late { wait(24h) }
  tab = open_market()
  for step in presses[..flushed] { press(tab, step) }
  on_disk = local_texts(tab)
  for step in presses[flushed..made] { press(tab, step) }
  (shown, saved) = (whole_day(tab), tab.stored(:local, "diary"))
  kill_and_reopen(tab, on_disk)
  expect whole_day(tab) == shown and tab.stored(:local, "diary") == saved
}

test "a step that's taken before the day comes back loses nothing, and doesn't make it late"
    with Clock = clock_at(8) {
  set_time_limit(120s)
  tab = open_market()
  buy(tab, best_moves[..1])
  backed_up = tab.stored_file("backup")?.body else []
  shown = text_of(tab, "main")
  wait(24h)

  // The backup is put out of reach until the step has been saved.
  tab.store_file("backup", none)
  kill_and_reopen(tab, [])
  if each(false, true) { tab.click("Walk away") } else { buy(tab, ["BAND BOND"]) }
  tab.store_file("backup", backed_up)
  tab.reload()
  expect text_of(tab, "main") == shown and text_of(tab, ".basket b") == "11"
  buy(tab, best_moves[1..])
  expect in_ledger(tab, 8) == "8 January, 15 of 15 stars, flawless; 1 day"
}

test "days that are cleared don't come back" with Clock = clock_at(8) {
  tab = open_market()
  buy(tab, best_moves[..1])
  tab.visit("/?market=9")
  clear_storage(tab, is_heard: each(true, false))
  if each(true, false) { tab.click("Walk away") }
  kill_and_reopen(tab, [])
  tab.visit("/")
  expect standing(tab) == "GOLD, 23 coins against SAND, with 3 tea"
  expect in_ledger(tab, 8) == "8 January, today; 0 days"
}

const warning = "Some saved days couldn’t be read."

fn cut_short(text: Str) -> Text { text[..text.size - 10] }

// Damages the diary behind the page's back, and returns what's left of it.
fn cut_diary(tab: BrowserTab) -> Text {
  damaged = cut_short(tab.stored(:local, "diary") else "")
  tab.store(:local, "diary", damaged, is_heard: false)
  damaged
}

fn backup_text(tab: BrowserTab) -> Text { tab.stored_file("backup")?.text() else "" }

test "damaged days are told of until that's dismissed, and their text is kept"
    with Clock = clock_at(8) {
  set_time_limit(120s)
  tab = open_market()
  buy(tab, best_moves)
  (damaged, damaged_backup) = (cut_diary(tab), cut_short(backup_text(tab)))
  tab.store_file("backup", damaged_backup.bytes)
  tab.reload()
  expect standing(tab) == "GOLD, 23 coins against SAND, with 3 tea" and tab.is_visible(warning)
  make_moves(tab, "BAND")
  tab.reload()
  expect standing(tab) == "BOLD, 24 coins against BAND, with 3 tea" and tab.is_visible(warning)
  tab.click("Dismiss")
  expect not tab.is_visible(warning)
  tab.reload()
  expect not tab.is_visible(warning) and tab.stored(:local, "diary.unread") == damaged
  expect tab.stored_file("backup.unread")?.text() == damaged_backup
}

test "a damaged diary comes back from a sound backup, with no warning" {
  set_time_limit(120s)
  tab = open_market()
  buy(tab, best_moves)
  damaged = cut_diary(tab)
  for _ in 0..2 {
    tab.reload()
    expect text_of(tab, ".total") == "Total paid 57" and not tab.is_visible(warning)
  }

  expect tab.stored(:local, "diary.unread") == damaged
}

// What can befall a copy of the saved days. An outdated one is from before the last purchase.
type Fate = sound | cut | garbled | missing | outdated

fn after_fate(fate: Fate, text: Str, older: Str) -> Text? {
  match fate {
    :sound => "{text}"
    :cut => cut_short(text)
    :garbled => "not JSON"
    :missing => none
    :outdated => "{older}"
  }
}

test "whatever can't be read, and whoever finds it, the day comes back or the page says so" {
  set_time_limit(120s)
  (diary_fate, backup_fate): (Fate, Fate) = each(
    (:cut, :sound),
    (:garbled, :sound),
    (:sound, :cut),
    (:cut, :outdated),
    (:outdated, :cut),
    (:garbled, :garbled),
    (:garbled, :missing),
    (:missing, :garbled),
  )
  tab = open_market()
  make_moves(tab, "BAND BALD")
  (older, older_backup) = (tab.stored(:local, "diary") else "", backup_text(tab))
  tab.click("Pay 19 coins")
  diary = after_fate(diary_fate, tab.stored(:local, "diary") else "", older)
  backup = after_fate(backup_fate, backup_text(tab), older_backup)

  // This browser's page has read its empty storage, and hears nothing of the damage.
  other = open_tab("/?market=9", browser: "damaged")
  other.store(:local, "diary", diary, is_heard: false)
  if backup is some(text) { other.store_file("backup", text.bytes) }
  is_diary_damaged = diary_fate is :cut | :garbled
  match each("reload", "step", "older tab") {
    "step" if is_diary_damaged => other.click("Walk away")
    "older tab" if is_diary_damaged => {
      other.store(:local, "diary.unread", diary, is_heard: false)
      other.store(:local, "diary", `{"markets":[],"late":[]}`, is_heard: false)
    }
    else => {}
  }

  on_disk = local_texts(other)
  other.visit("/?market=8")
  has_sound_copy = diary_fate == :sound or backup_fate == :sound
  for _ in 0..2 {
    expect (text_of(other, ".basket b") == "19") == has_sound_copy
    expect other.is_visible(warning) == not has_sound_copy
    kill_and_reopen(other, on_disk)
  }

  if is_diary_damaged { expect other.stored(:local, "diary.unread") == diary }
}

test "the same damage is told of again, and a dismissal outlasts a kill and reaches other tabs" {
  tab = open_market()
  for _ in 0..2 {
    other = open_tab("/?market=9")
    tab.store(:local, "diary", "not JSON", is_heard: false)
    tab.reload()
    expect tab.is_visible(warning) and other.is_visible(warning)
    on_disk = local_texts(tab)
    other.click("Dismiss")
    expect not tab.is_visible(warning)
    other.close()
    kill_and_reopen(tab, on_disk)
    expect not tab.is_visible(warning)
  }
}

test "the warning can be dismissed when storage is full" {
  tab = open_market()
  tab.store(:local, "diary", "not JSON")
  tab.set_storage_full(true)
  tab.reload()
  tab.click(css(".warning button"))
  tab.click("Walk away")
  expect not tab.is_visible(warning) and tab.stored(:local, "diary") == "not JSON"
}
