// The panel beside the stall, which shows how the haggle stands.
import icons { Icon }
import ../day { Visit }
import ../haggle { Haggle }
import ../shopping
import ../words { spell }
import ./clicks { is_first_click }
import ./ladder { Ladder }

pub view Standing(visit: Visit) {
  live shown = shopping.preview else visit.haggle

  <section class="standing panel" aria-label="The ladder">
    <h2>{headline(@shown, shopping.preview is not none)}</h2>
    <Ladder visit={visit} haggle={@shown} rounds_played={visit.haggle.rounds.size}/>
    <div class="row">
      <button disabled={visit.haggle.rounds.is_empty()} on.click={shopping.start_over()}>
        <Icon name={icons.rotate_ccw}/>"Start over"
      </button>
      <button
        disabled={not visit.can_take_back()}
        on.click={if is_first_click(event) { shopping.take_back() }}
      >
        <Icon name={icons.undo_2}/>
        if visit.has_taken_back { "Taken back" } else { "Take back" }
      </button>
      <div class="end" role="status" tabindex="-1">
        if visit.has_tip {
          <span class="tip">"Psst! Meet at "<strong>{spell(visit.best.ask)}</strong>"."</span>
        } else {
          <button on.click={shopping.take_tip()}><Icon name={icons.ear}/>"Ask for a tip"</button>
        }
      </div>
    </div>
  </section>
}

fn headline(haggle: Haggle, is_preview: Bool) -> Text {
  if haggle.is_agreed() {
    return if is_preview { "You’d meet" } else { "You’ve met" }
  }

  steps = haggle.gap.with_noun("step", "steps")
  if is_preview { "You’d be {steps} apart" } else { "You’re {steps} apart" }
}
