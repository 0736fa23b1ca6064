// The panel beside the stall, which shows how the haggle stands.
import ../day { Visit }
import ../haggle { Haggle }
import ../shopping
import ./ladder { Ladder }

pub view Standing(visit: Visit) {
  live shown = shopping.preview else visit.haggle

  <section class="standing panel" aria-label="The ladder">
    <h2>{headline(@shown, shopping.preview is not none)}</h2>
    <Ladder visit={visit} haggle={@shown} rounds_played={visit.haggle.rounds.size}/>
  </section>
}

fn headline(haggle: Haggle, is_preview: Bool) -> Text {
  if haggle.is_agreed() {
    return if is_preview { "You’d meet" } else { "You’ve met" }
  }

  steps = haggle.gap.with_noun("step", "steps")
  if is_preview { "You’d be {steps} apart" } else { "You’re {steps} apart" }
}
