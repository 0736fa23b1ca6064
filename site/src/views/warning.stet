// Says that saved days were lost, for as long as that hasn't been dismissed.
import ../safekeeping

pub view Warning(is_at_stall: Bool) {
  <div class="place" class.over-stall={is_at_stall}>
    <div class="warning" role="alert">
      <p>"Some saved days couldn’t be read."</p>
      <button on.click={safekeeping.dismiss_warning()}>"Dismiss"</button>
    </div>
  </div>
}
