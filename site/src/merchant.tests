import ./fixtures { counting_prices }
import ./words { listed, spell }

fn answer(prices: Prices, ask: Str, offer: Str) -> Text {
  spell(concession(prices, Ladders.to(listed(offer)), listed(ask)))
}

// BOND costs 17 and BALD 10. HOLD costs 21, but it's no nearer to BAND.
expect answer(counting_prices, "BOLD", "BAND") == "BOND"

// When BALD and BOND cost the same, the alphabet decides.
expect answer(Prices { posted: [5; 26] }, "BOLD", "BAND") == "BALD"

// One step away, the only word that's nearer is the offer itself.
expect answer(counting_prices, "HAND", "SAND") == "SAND"
