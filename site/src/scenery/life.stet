// Creatures, and what mortals make and suffer.
import ./scatter { scatter }

const flock = scatter(8, x: 660, y: 270, width: 170, height: 80)
const notes = scatter(6, x: 190, y: 580, width: 130, height: 50)
const hearts = scatter(4, x: 545, y: 690, width: 40, height: 14)
const houses = scatter(11, x: 425, y: 566, width: 150, height: 18)

pub view Beasts() {
  for number, placement in [
    "translate(290 690)",
    "translate(350 700) scale(-0.8 0.8)",
    "translate(250 692) scale(0.55)",
  ]
      key number {
    <g transform={placement}>
      <path
        class="lit hide"
        d="M-20 -28L-24 -34L-15 -31H10L16 -46L14 -53L20 -48L31 -43L30 -40L22 -39L17 -20L15 0H12L10 -17H-9L-14 -9L-13 0H-16L-19 -12Z"
      />
      if number == 0 {
        <path
          d="M19 -48Q12 -58 14 -68M15 -57L7 -61M20 -48Q26 -58 24 -68M24 -57L31 -62"
          fill="none"
          stroke="#f0dcb8"
          stroke-width="1.6"
        />
      }
    </g>
  }
}

pub view Birds() {
  <g class="drift" fill="#1c1838">
    for bird in flock {
      <path
        class="bob"
        style.animation-delay="{bird.phase}s"
        transform={bird.placement()}
        d="M-14 -4Q-5 -9 0 -1Q5 -9 14 -4Q5 -5 0 4Q-5 -5 -14 -4Z"
      />
    }
  </g>
}

pub view Song() {
  for note in notes {
    <path
      class="rise"
      style.animation-delay="{note.phase}s"
      transform={note.placement()}
      d="M3 -20Q14 -16 11 -7Q10 -13 5 -14V0A5 4 0 1 1 3 -3Z"
      fill="#fff0b8"
    />
  }
}

pub view Love() {
  for heart in hearts {
    <path
      class="rise"
      style.animation-delay="{heart.phase}s"
      transform={heart.placement()}
      d="M0 8C-16 -3 -7 -14 0 -6C7 -14 16 -3 0 8Z"
      fill="#ff86a8"
    />
  }
}

pub view Mortals() {
  <g transform="translate(500 745)">
    <ellipse rx="70" ry="16" fill="#ffb347" opacity="0.2"/>
    <path
      d="M-9 0Q-14 -12 -4 -19Q-3 -13 0 -14Q-1 -24 5 -29Q5 -19 10 -13Q13 -5 8 0Z"
      fill="#ff923c"
    />
    <path class="twinkle" d="M-4 0Q-7 -8 2 -14Q8 -5 4 0Z" fill="#ffec9e"/>
    for x in [-52, -30, 32, 50, 62] {
      <g transform="translate({x} {x % 7})" fill="#f0cfa4">
        <circle cy="-29" r="4.5"/>
        <path
          d="M-7 0L-5 -20Q0 -26 5 -20L7 0Z"
          fill={if x % 4 == 0 { "#c9604a" } else { "#e9dcc3" }}
        />
      </g>
    }
  </g>
}

pub view Cities() {
  <path class="lit white" d="M470 560V532H466L500 514L534 532H530V560Z"/>
  <path
    d="M479 535V556M493 535V556M507 535V556M521 535V556"
    stroke="#6d6590"
    stroke-width="5"
    stroke-linecap="butt"
  />
  for house in houses {
    <g transform={house.placement()}>
      <path d="M-10 6V-11H10V6Z" fill="#ecd9b8"/>
      <path d="M-13 -10L0 -20L13 -10Z" fill="#b9533f"/>
      <path d="M-2 6V-3H3V6Z" fill="#5a3a30"/>
    </g>
  }
}

// A tomb between two cypresses, and a soul leaving it.
pub view Death() {
  <g transform="translate(685 745)">
    <path
      d="M-38 2Q-54 -26 -39 -70Q-24 -26 -35 2ZM38 10Q26 -14 39 -48Q52 -14 41 10Z"
      fill="#0f2229"
    />
    <path d="M-10 2V-24H10V3Z" fill="#0b0918"/>
    <path
      d="M-20 2L-17 -24H-8L-9 2ZM9 4L8 -24H17L21 4ZM-24 -24L-19 -34L20 -33L25 -24Z"
      fill="#9c99b5"
    />
    <path class="rise" d="M-6 -14A6 6 0 0 1 6 -14Q6 -4 -2 2Q0 -5 -6 -14Z" fill="#d6fff4"/>
  </g>
}
