// What the counter shows once the two words have met.
import icons { Icon }
import ../day { Visit }
import ../receipt { Verdict, verdict }
import ../shopping
import ./clicks { is_first_click }
import ./tiles { PricedWord }

pub view Deal(visit: Visit, price: Int) {
  rating = verdict(visit.asking_price(), visit.best_price(), price)

  <section class="deal" aria-label="The deal" tabindex="-1" autofocus>
    <p class="rating"><Stars rating={rating}/></p>
    <h2>{rating.label}</h2>
    <div class="agreed"><PricedWord word={visit.haggle.ask} prices={visit.haggle.prices}/></div>
    <p class="summary">{summary(visit, price)}</p>
    <div class="row">
      <button class="primary" on.click={if is_first_click(event) { shopping.pay() }}>
        <Icon name={icons.coins}/>"Pay {price} coins"
      </button>
      if rating != :steal {
        <button on.click={if is_first_click(event) { shopping.start_over() }}>
          <Icon name={icons.rotate_ccw}/>"Haggle again"
        </button>
      }
      if visit.can_take_back() {
        <button class="take-back" on.click={if is_first_click(event) { shopping.take_back() }}>
          <Icon name={icons.undo_2}/>"Take back"
        </button>
      }
    </div>
  </section>
}

pub view Stars(rating: Verdict) {
  <span role="img" aria-label="{rating.stars} of 3 stars">{rating.star_text()}</span>
}

fn summary(visit: Visit, price: Int) -> Text {
  asked = "{visit.stall.merchant} first asked {visit.asking_price()}."
  if price == visit.best_price() { return "{asked} Nobody could have paid less than you." }
  "{asked} The best haggler would pay {visit.best_price()}."
}
