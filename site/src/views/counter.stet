// The shopper's side of the counter, where the next offer is put together.
import icons { Icon }
import ../day { Visit }
import ../drafts { advice }
import ../haggle { Haggle, walking_cost }
import ../shopping
import ../words { spell }
import ./clicks { is_first_click }
import ./price_board { PriceBoard }
import ./tiles { Coins, Tile }

pub view Counter(visit: Visit) {
  <section class="counter" aria-label="Your side of the counter">
    <div class="draft">
      <Offer haggle={visit.haggle}/>
      <p class="advice" role="status">{advice(visit, shopping.draft, shopping.choice)}</p>
    </div>
    <PriceBoard prices={visit.haggle.prices}/>
    <Moves haggle={visit.haggle}/>
  </section>
}

view Offer(haggle: Haggle) {
  <div class="offer" role="group" aria-label="Your offer, {spell(haggle.offer)}">
    <h2>"You offer"</h2>
    for position, letter in shopping.draft.spelling(haggle.offer) key position {
      <button
        id="position-{position}"
        class="plain"
        aria-label="Change letter {position + 1}, {Char(letter)}"
        aria-pressed={position == shopping.draft.position}
        on.click={shopping.pick_position(position)}
      >
        <Tile letter={letter} prices={haggle.prices}/>
        // There's a dot for each word that changing this letter can offer.
        <span class="dots">
          for choice in shopping.choices
              if choice.draft.position == position and choice.is_allowed {
            <i class="stride-{choice.stride.name}"></i>
          }
        </span>
      </button>
    }
    <Coins
      amount={shopping.draft.spelling(haggle.offer).sum(letter => haggle.prices.of_letter(letter))}
    />
  </div>
}

view Moves(haggle: Haggle) {
  can_walk = haggle.patience >= walking_cost

  <div class="moves">
    <button
      id="offer"
      class="primary"
      disabled={shopping.preview is none}
      on.click={shopping.offer_draft()}
    >
      <Icon name={icons.hand_coins}/>
      if shopping.preview is some(next) { "Offer {spell(next.offer)}" } else { "Make an offer" }
    </button>
    <button
      aria-label="Walk away"
      disabled={not can_walk}
      on.click={if is_first_click(event) { shopping.walk_away() }}
    >
      <Icon name={icons.footprints}/>
      <span>
        "Walk away"
        <small>
          if haggle.after(:walk_away) is some(next) {
            "1 tea, for {spell(next.ask)} ({next.prices.of_word(next.ask)})"
          } else {
            "No tea left"
          }
        </small>
      </span>
    </button>
  </div>
}
