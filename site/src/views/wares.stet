// The things for sale. Each stands on the origin, and fits in a square of 130.
import ../market { Stall }

pub view Ware(stall: Stall) {
  match stall {
    :rug => <Rug/>
    :teapot => <Teapot/>
    :lantern => <Lantern/>
    :lute => <Lute/>
    :spyglass => <Spyglass/>
  }
}

pub view WareIcon(stall: Stall) {
  <svg class="ware-icon" viewBox="-68 -133 136 136" role="img" aria-label={stall.item}>
    <Ware stall={stall}/>
  </svg>
}

view Rug() {
  <path d="M-41 -124 H42 M-41 -5 H42" stroke="#fbf1da" stroke-width="10" stroke-dasharray="2 3"/>
  <rect x="-43" y="-120" width="86" height="111" rx="2" fill="#c8423b"/>
  <rect
    x="-35"
    y="-112"
    width="70"
    height="95"
    fill="#21406b"
    stroke="#f4b942"
    stroke-width="4"
    stroke-dasharray="5 3"
  />
  <path d="M0 -106 L29 -64 L0 -23 L-29 -64Z" fill="#c8423b" stroke="#fbf1da" stroke-width="2"/>
  <path d="M0 -87 L16 -64 L0 -42 L-16 -64Z" fill="#f4b942"/>
  for (x, y) in [(0, -64), (-22, -98), (22, -98), (-22, -31), (22, -31)] key (x, y) {
    <path d="M{x} {y - 7} l5 7 l-5 7 l-5 -7Z" fill="#3fb5a8"/>
  }
}

view Teapot() {
  <path d="M34 -58 C72 -70 68 -18 34 -20" fill="none" stroke="#2f9c94" stroke-width="8"/>
  <path
    d="M-34 -18 Q-56 -24 -56 -48 Q-56 -62 -65 -68 Q-46 -72 -44 -54 Q-42 -44 -34 -46Z"
    fill="#2f9c94"
  />
  <rect x="-22" y="-8" width="44" height="8" rx="3" fill="#2f9c94"/>
  <ellipse cy="-40" rx="42" ry="36" fill="#52c4b6"/>
  <path d="M-22 -71 Q0 -94 22 -71Z" fill="#fbf1da"/>
  <circle cy="-87" r="6" fill="#f4b942"/>
  <path d="M-41 -46 Q0 -34 41 -46 L40 -30 Q0 -18 -40 -30Z" fill="#fbf1da"/>
  <path
    d="M-32 -36 Q0 -28 34 -36"
    fill="none"
    stroke="#c8578b"
    stroke-width="7"
    stroke-linecap="round"
    stroke-dasharray="0 13"
  />
}

view Lantern() {
  <circle cy="-54" r="62" fill="#ffd977" opacity="0.1"/>
  <circle cy="-54" r="46" fill="#ffd977" opacity="0.16"/>
  <circle cy="-116" r="9" fill="none" stroke="#d69a2b" stroke-width="4"/>
  <path d="M-30 -82 L-22 -14 H22 L30 -82Z" fill="#ffe9a8" stroke="#d69a2b" stroke-width="4"/>
  <path d="M0 -64 Q16 -38 0 -28 Q-16 -38 0 -64Z" fill="#f0782e"/>
  <path d="M-15 -82 L-12 -14 M15 -82 L12 -14" stroke="#d69a2b" stroke-width="2.5"/>
  <path d="M-36 -80 Q-26 -102 0 -110 Q26 -102 36 -80Z M-24 -16 H24 L32 0 H-32Z" fill="#d69a2b"/>
}

view Lute() {
  <g transform="translate(-12 -1) rotate(16)">
    <path
      d="M0 -84 C18 -78 36 -48 34 -28 C32 8 -32 8 -34 -28 C-36 -48 -18 -78 0 -84Z"
      fill="#e6b06a"
      stroke="#a5652f"
      stroke-width="4"
    />
    <path d="M-14 -125 H14 M-14 -117 H14" stroke="#f4b942" stroke-width="4" stroke-linecap="round"/>
    <path d="M-6 -64 V-110 L-9 -131 H9 L6 -110 V-64Z" fill="#a5652f"/>
    <circle cy="-44" r="11" fill="#4a2a22" stroke="#fbf1da" stroke-width="2"/>
    <rect x="-13" y="-21" width="26" height="6" rx="2" fill="#4a2a22"/>
    <path d="M-3.5 -18 V-120 M0 -18 V-126 M3.5 -18 V-120" stroke="#fff4e2" stroke-width="0.8"/>
  </g>
}

view Spyglass() {
  <path
    d="M-28 -2 L0 -66 L28 -2 M0 -66 V-2"
    fill="none"
    stroke="#b57a45"
    stroke-width="5"
    stroke-linecap="round"
  />
  <g transform="translate(0 -74) rotate(-26)">
    <rect x="-60" y="-6" width="34" height="12" rx="2" fill="#d69a2b"/>
    <rect x="-34" y="-9" width="34" height="18" rx="2" fill="#f4c55e"/>
    <rect x="-6" y="-13" width="56" height="26" rx="2" fill="#a83f36"/>
    <path d="M-4 -14 V14 M52 -16 V16" stroke="#f4c55e" stroke-width="8"/>
    <ellipse cx="57" rx="4" ry="14" fill="#bfeaf5"/>
  </g>
}
