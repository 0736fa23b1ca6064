// Keeps the backup in step with the saved days, and brings back from it what they've lost. A step
// is saved at once as a text, which other tabs hear of, but only a file is sure to be on the disk.
import browser
import json
import ./backup { Backup }
import ./shopping

const backup_key = "backup"

live wanted = Backup { diary: shopping.saved_days }

// Until the backup has been read, it may have days that nothing else does.
var is_backup_read = false

task keep_backup {
  restart on @wanted

  if not @is_backup_read {
    // If the browser refuses, this is tried again at the next step.
    found = await read_backup() else return
    shopping.bring_back(found)
    @is_backup_read = true
    if found == @wanted { return }
  }

  file = if @wanted == Backup {} { none } else { some(File([json.encode(@wanted)], backup_key)) }
  _ = await Storage.set_file(backup_key, file)
}

fn read_backup() -> Backup? {
  match await Storage.get_file(backup_key) {
    :found(file) => json.try_decode<Backup>(await Files.read_text(file) else "") else Backup {}
    :missing => Backup {}
    :failed(_) => none
  }
}
