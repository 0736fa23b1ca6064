// Keeps the backup in step with the saved days, and brings back from it what they've lost. A step
// is saved at once as a text, which other tabs hear of, but only a file is sure to be on the disk.
import browser
import json
import storage
import ./backup { Backup }
import ./damage { Damage, is_made_good }
import ./saving { Diary }
import ./shopping

const backup_key = "backup"

// Whichever tab saves over a damaged diary, even an older one, leaves its text here.
const unread_key = "diary.unread"

live damage = storage.slot("damage", Damage {})
pub live has_lost_days = @damage.value.needs_telling()

live wanted = Backup { diary: shopping.saved_days, damage: @damage.value }

// Until the backup has been read, it may have days that nothing else does.
var is_backup_read = false

pub fn dismiss_warning() { @damage.change(it => it.dismiss()) }

// A damaged diary is set aside when it's dealt with, so this is a new one, even if it's the same.
task notice_damage {
  if damaged_diary() is not none { @damage.change(it => it.last_seen = none) }
}

task follow_saves {
  restart on @wanted

  back_up()
}

// This isn't in the task, where each step would start a slow read over again.
action back_up() {
  queue if running

  if new_damage() is not none { @is_backup_read = false }
  if not @is_backup_read {
    found = await read_backup()
    recover(found)

    // If the browser refused, this is tried again at the next step.
    if found == :refused { return }
    @is_backup_read = true
    if found == :sound(@wanted) { return }
  }

  file = if @wanted == Backup {} { none } else { some(File([json.encode(@wanted)], backup_key)) }
  _ = await Storage.set_file(backup_key, file)
}

type Found = sound(Backup) | damaged(Text) | refused

fn read_backup() -> Found {
  file = match await Storage.get_file(backup_key) {
    :found(file) => file
    :missing => return :sound(Backup {})
    :failed(_) => return :refused
  }

  text = await Files.read_text(file) else ""
  if json.try_decode<Backup>(text) is some(backup) { return :sound(backup) }
  _ = await Storage.set_file("{backup_key}.unread", file)
  :damaged(text)
}

fn recover(found: Found) {
  backup = if found is :sound(sound) { sound } else { Backup {} }
  diary_text = new_damage()
  set_damaged_diary_aside()
  shopping.bring_back(backup)

  if backup.damage != Damage {} { @damage.change(it => it.merge(backup.damage)) }
  if found is :damaged(text) and not is_made_good(text, shopping.saved_days) {
    @damage.change(it => it.add_loss())
  }

  if diary_text is some(text) {
    if not is_made_good(text, backup.diary) { @damage.change(it => it.add_loss()) }
    @damage.change(it => it.see(text))
  }
}

fn new_damage() -> Text? {
  text = try (damaged_diary() else Storage.get(:local, unread_key))
  if @damage.value.has_seen(text) { none } else { text }
}

fn damaged_diary() -> Text? {
  if not shopping.is_diary_unreadable { return none }

  // Another tab may have just replaced it.
  text = try Storage.get(:local, "diary")
  if json.try_decode<Diary>(text) is none { text } else { none }
}

fn set_damaged_diary_aside() {
  if damaged_diary() is some(text) and Storage.set(:local, unread_key, text) {
    _ = Storage.set(:local, "diary", json.encode(shopping.saved_days))
  }
}
