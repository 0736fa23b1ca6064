// The five merchants. Each is drawn with the middle of its head at the origin.
import ../market { Stall }
import ../remarks { Mood }

pub view Merchant(stall: Stall, mood: Mood) {
  <path d="M-84 125 Q-80 52 -28 44 H28 Q80 52 84 125Z" fill="var(--cloth)"/>
  <path d="M-26 44 L-12 125 H12 L26 44Z" fill="#fbf1da"/>
  <path d="M-30 46 L-16 125 M30 46 L16 125" stroke="#f4b942" stroke-width="5"/>
  <g class="head">
    match stall {
      :rug => <Camel mood={mood}/>
      :teapot => <Frog mood={mood}/>
      :lantern => <Owl mood={mood}/>
      :lute => <Fox mood={mood}/>
      :spyglass => <Walrus mood={mood}/>
    }
  </g>
}

view Camel(mood: Mood) {
  <path d="M-25 20 V58 Q0 76 25 58 V20Z" fill="#bd874b"/>
  <Mirrored><path d="M30 -34 Q52 -56 62 -42 Q56 -22 36 -20Z" fill="#bd874b"/></Mirrored>
  <ellipse cy="-12" rx="42" ry="42" fill="#d9a566"/>
  <path d="M-22 -46 Q-24 -66 -8 -58 Q0 -74 9 -58 Q26 -66 22 -46 Q0 -38 -22 -46Z" fill="#8f5c30"/>
  <ellipse cy="24" rx="39" ry="29" fill="#f0cd9a"/>
  <Mirrored>
    <path d="M8 14 L18 8" stroke="#7a4a25" stroke-width="4" stroke-linecap="round"/>
    <Eye x={20} y={-17} mood={mood}/>
  </Mirrored>
  <Mouth y={32} width={20} mood={mood}/>
}

view Frog(mood: Mood) {
  <Mirrored><circle cx="33" cy="-25" r="24" fill="#7bbf5a"/></Mirrored>
  <ellipse cy="14" rx="66" ry="44" fill="#7bbf5a"/>
  <path d="M-56 36 Q0 48 56 36 Q36 58 0 58 Q-36 58 -56 36Z" fill="#cfe8a0"/>
  <Mirrored>
    <path d="M0 -27 Q20 -30 20 -48 Q4 -46 0 -27Z" fill="#f29ac0"/>
    <ellipse cx="46" cy="14" rx="10" ry="6" fill="#f29a9a"/>
    <circle cx="7" cy="2" r="2" fill="#33602a"/>
    <Eye x={33} y={-23} mood={mood}/>
  </Mirrored>
  <path d="M0 -27 Q-12 -42 0 -57 Q12 -42 0 -27Z" fill="#ffd3e5"/>
  <Mouth y={20} width={30} mood={mood}/>
}

view Owl(mood: Mood) {
  <Mirrored><path d="M20 -40 L58 -62 L52 -14Z" fill="#7b5843"/></Mirrored>
  <ellipse cy="6" rx="60" ry="53" fill="#98705a"/>
  <Mirrored><circle cx="24" cy="5" r="30" fill="#f3e2c4"/></Mirrored>
  <Mirrored>
    <circle cx="25" r="23" fill="none" stroke="#c98a1b" stroke-width="3"/>
    <path d="M4 44 q6 8 12 0 q6 7 12 -2" fill="none" stroke="#f3e2c4" stroke-width="2"/>
    <Eye x={25} y={3} mood={mood}/>
  </Mirrored>
  <path d="M-9 17 Q0 8 9 17 L0 37Z" fill="#f09a2e"/>
}

view Fox(mood: Mood) {
  <Mirrored>
    <path d="M12 -38 L52 -72 L52 -12Z" fill="#e2742f"/>
    <path d="M27 -38 L46 -57 L46 -24Z" fill="#4a2a22"/>
  </Mirrored>
  <path d="M-68 14 Q-50 -44 0 -44 Q50 -44 68 14 Q40 52 0 58 Q-40 52 -68 14Z" fill="#ec8339"/>
  <path d="M-68 14 Q-24 0 0 26 Q24 0 68 14 Q40 52 0 58 Q-40 52 -68 14Z" fill="#fff4e2"/>
  <ellipse cy="23" rx="9" ry="6.5" fill="#33201a"/>
  <Mirrored><Eye x={23} y={-7} mood={mood}/></Mirrored>
  <Mouth y={38} width={16} mood={mood}/>
}

view Walrus(mood: Mood) {
  <path d="M-62 36 Q-62 -48 0 -48 Q62 -48 62 36 Q56 64 0 64 Q-56 64 -62 36Z" fill="#a47c6c"/>
  <path d="M-42 -38 Q-62 -68 0 -70 Q62 -68 42 -38Z" fill="#fbf1da"/>
  <path d="M-44 -46 H44 L48 -34 Q0 -26 -48 -34Z" fill="#1d2547"/>
  <circle cy="-54" r="6" fill="#f4b942"/>
  <Mouth y={46} width={11} mood={mood}/>
  <Mirrored>
    <path d="M15 36 Q14 66 25 88 Q32 62 30 36Z" fill="#fffaf0" stroke="#c9b79c"/>
    <ellipse cx="19" cy="26" rx="24" ry="18" fill="#dbb9a0"/>
    <path d="M20 22 L50 18 M20 28 L52 30 M18 33 L46 41" stroke="#7a5546" stroke-width="1.5"/>
    <Eye x={23} y={-7} mood={mood}/>
  </Mirrored>
  <ellipse cy="12" rx="11" ry="7" fill="#4a2f28"/>
}

// Draws the right half of a face, and then its reflection.
view Mirrored(children: view()) {
  <g>children()</g>
  <g transform="scale(-1 1)">children()</g>
}

view Eye(x: Int, y: Int, mood: Mood) {
  <g transform="translate({x} {y})">
    if mood == :pleased {
      <path class="feature" d="M-9 3 Q0 -9 9 3"/>
    } else {
      <g class="open-eye">
        <circle r="11" fill="white"/>
        <circle cx="-1" cy="1" r="6" fill="#33201a"/>
        <circle cx="-1" cy="-2" r="1.8" fill="white"/>
      </g>
    }
    <path class="feature brow {mood.name}" d="M-10 -16 H10"/>
  </g>
}

view Mouth(y: Int, width: Int, mood: Mood) {
  <path class="feature" d="M{-width} {y} Q0 {y + smile(mood)} {width} {y}"/>
}

table smile(mood: Mood) -> Int {
  :pleased => 22
  :content => 12
  :wary    => 1
  :cross   => -10
}
