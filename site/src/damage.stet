// Saved text that couldn't be read, and whether the shopper has yet to be told of it.
import crc { crc32 }
import json { Json }
import ./saving { Diary }

// Losses are counted, so that an older copy of this can neither hide one nor bring one back.
// `last_seen` is a checksum of the latest damaged diary that has been dealt with.
pub data Damage { losses: Int = 0, dismissed: Int = 0, last_seen: u32? = none }
pub Damage is Json

pub fn Damage.needs_telling(self) -> Bool { @losses > @dismissed }

pub fn Damage.add_loss(edit self) {
  claim @needs_telling()

  @losses = max(@losses, @dismissed) + 1
}

pub fn Damage.dismiss(edit self) {
  claim not @needs_telling()

  @dismissed = @losses
}

pub fn Damage.merge(edit self, other: Damage) {
  // A loss that either copy knows of is told, unless one of them knows that it was dismissed.
  claim @needs_telling() == any losses in [old @losses, other.losses] {
    losses > old @dismissed and losses > other.dismissed
  }

  (@losses, @dismissed) = (max(@losses, other.losses), max(@dismissed, other.dismissed))
}

pub fn Damage.has_seen(self, damaged: Str) -> Bool { @last_seen == crc32(0, damaged) }

pub fn Damage.see(edit self, damaged: Str) { @last_seen = crc32(0, damaged) }

// Whether this diary can stand in for the damaged text. It can't if it's empty, or if the text
// mentions more visits or purchases, as when an older tab has saved since the backup was made.
// Nothing is ever taken from the text.
pub fn is_made_good(damaged: Str, sound: Diary) -> Bool {
  text = json.encode(sound)
  not sound.markets.is_empty()
    and [`"moves"`, `"is_paid":true`].all(mark => damaged.count(mark) <= text.count(mark))
}
