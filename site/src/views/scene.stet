// The stall: its merchant, what's for sale, the tea that measures patience, and the asking word.
import ../day { Visit }
import ../remarks { mood, remark }
import ./merchants { Merchant }
import ./tiles { PricedWord }
import ./wares { Ware }

pub view Scene(visit: Visit) {
  <section class="scene" aria-label="{visit.stall.merchant}’s stall">
    <Picture visit={visit}/>
    <div class="speech" role="status">
      <h2>"{visit.stall.merchant} · {visit.stall.item}"</h2>
      <p>{remark(visit)}</p>
      <PricedWord word={visit.haggle.ask} prices={visit.haggle.prices}/>
    </div>
    <div class="ledge">
      <p>"Patience: {visit.haggle.patience} of {visit.opening.patience} glasses of tea"</p>
      <p class="aim">"Best price: {visit.best_price()}"</p>
    </div>
  </section>
}

view Picture(visit: Visit) {
  <svg
    viewBox="0 0 440 226"
    role="img"
    aria-label="{visit.stall.merchant} looks {mood(visit).name}"
  >
    <Lights/>
    <g transform="translate(352 118)"><Merchant stall={visit.stall} mood={mood(visit)}/></g>
    <g transform="translate(80 226)"><Ware stall={visit.stall}/></g>
    for glass in 0..visit.opening.patience {
      x = 220 - visit.opening.patience * 14 + glass * 28
      <TeaGlass x={x} is_full={glass < visit.haggle.patience}/>
    }
  </svg>
}

view Lights() {
  for (x, y) in [(166, 76), (206, 106), (246, 66)] key x {
    <g transform="translate({x} {y})">
      <path d="M0 -300 V0" stroke="#c98a1b"/>
      <circle r="24" fill="#ffd977" opacity="0.1"/>
      <path d="M0 -14 L10 -2 L0 15 L-10 -2Z" fill="#ffe19a" stroke="#c98a1b" stroke-width="2"/>
    </g>
  }
}

view TeaGlass(x: Int, is_full: Bool) {
  <g class="glass" class.full={is_full} transform="translate({x} 223)">
    <path class="steam" d="M0 -43 q-5 -5 0 -10 t0 -10"/>
    <path class="tea" d="M-9 -30 Q-5 -20 -9 -10 Q-10 -1 0 -1 Q10 -1 9 -10 Q5 -20 9 -30Z"/>
    <path
      d="M-11 -37 Q-5 -22 -10 -10 Q-11 0 0 0 Q11 0 10 -10 Q5 -22 11 -37Z"
      fill="#fff2"
      stroke="#fffb"
      stroke-width="1.5"
    />
    <ellipse cy="1" rx="13" ry="2.5" fill="#f4b942"/>
  </g>
}
