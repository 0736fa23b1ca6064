// The end of the day: the receipt, and how each best price could have been had.
import widgets/tabs
import ../day { Visit }
import ../market { Stall }
import ../shopping
import ../words { spell }
import ./ladder { Ladder }
import ./onward { Onward }
import ./slip { Slip }
import ./wares { WareIcon }

pub view Closing(purchases: List<Visit>) {
  <main class="closing-time">
    <div class="stack">
      <Slip
        receipt={shopping.receipt}
        prices={shopping.day.market.prices()}
        streak={shopping.streak_line}
      />
      <Onward/>
    </div>
    <BestHaggles purchases={purchases}/>
  </main>
}

view BestHaggles(purchases: List<Visit>) {
  var shown = Stall.rug

  <section class="panel">
    <h2>"How the best haggler did it"</h2>
    <tabs.Tabs
      id="best"
      aria-label="Stalls"
      items={Stall.all}
      selected={@shown}
      on.select={@shown = value}
    >
      view label(stall) { <WareIcon stall={stall}/> }
    </tabs.Tabs>
    <tabs.Panel id="best">
      if purchases.get(Int(@shown)) is some(visit) {
        <Ladder visit={visit} haggle={visit.best} rounds_played={visit.best.rounds.size}/>
        <p class="best-moves">{list_moves(visit)}</p>
      }
    </tabs.Panel>
  </section>
}

fn list_moves(visit: Visit) -> Text {
  moves = visit.best.rounds.map(round => if round.move is :offer(word) {
    spell(word)
  } else {
    "walk away"
  })

  "Moves: {moves.join(", ")}."
}
