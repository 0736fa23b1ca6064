import ./day { Day }
import ./fixtures { Step, Steps, best_moves, saved_purchases, take_step }
import ./saving { Entry, resume, saved_visits }

fn diary_of(visits: List<SavedVisit>, is_late: Bool = false) -> Diary {
  var diary = Diary {}
  diary.put(8, Entry { visits, is_late })
  diary
}

// What market 8 has once the backup has been read.
fn kept(diary: Diary, backup: Diary) -> Entry {
  lost = Backup { diary: backup }.days_lost_by(diary)
  if lost.markets.has(8) { lost.entry_at(8) } else { diary.entry_at(8) }
}

fn after(day: Day, steps: [Step]) -> Day {
  var next = day
  for step in steps { take_step(edit next, step) }
  next
}

test "of two moments of one day, the later is kept, whichever copy has it" (
  first: Steps,
  then: Steps,
) {
  set_time_limit(120s)
  day = after(Day(8), first)
  (earlier, later) = (diary_of(saved_visits(day)), diary_of(saved_visits(after(day, then))))
  expect kept(earlier, later) == later.entry_at(8) and kept(later, earlier) == later.entry_at(8)
}

test "what's pressed before the backup is read loses no purchase, tip or take-back" (
  flushed: Steps,
  undone: Steps,
  pressed: Steps,
) {
  set_time_limit(120s)
  stale = after(Day(8), flushed)
  (backed_up, meanwhile) = (after(stale, undone), after(stale, pressed))
  (ours, theirs) = (saved_visits(meanwhile), saved_visits(backed_up))
  visits = kept(diary_of(ours), diary_of(theirs)).visits
  if meanwhile.purchases.size > backed_up.purchases.size {
    expect visits == ours
  } else {
    expect visits.starts_with(theirs[..backed_up.purchases.size])
    expect visits.last()?.has_tip == true or theirs.last()?.has_tip == false
    expect visits.last()?.has_taken_back == true or theirs.last()?.has_taken_back == false
  }
}

test "paying again on a later date, before the backup is read, doesn't make a day late" {
  finished = saved_purchases(best_moves)
  expect not kept(diary_of(finished, is_late: true), diary_of(finished)).is_late
}

test "a step that replaced a day that no longer fits comes back" {
  unfit = saved_purchases(List.filled(5, "BAND BARK"))
  stepped = saved_visits(after(resume(8, unfit), [each(Step.walk, :take_tip, :buy(0))]))
  expect kept(diary_of(unfit), diary_of(stepped)).visits == stepped
}
