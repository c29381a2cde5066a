// What passes between the sky and the ground.
import ./scatter { scatter }

const clouds = scatter(5, x: 60, y: 230, width: 800, height: 110)
const cloud = "M-70 0Q-78 -20 -52 -22Q-48 -44 -22 -38Q-6 -62 20 -42Q44 -48 48 -24Q78 -24 72 0Z"

const rainbow_colors: [Literal; 6] = [
  "#ff6b6b", "#ffa94d", "#ffe66b", "#6bdc8b", "#5cb3ff", "#a888ff",
]

pub view Clouds() {
  for puff in clouds {
    <path
      class="drift"
      style.animation-delay="{puff.phase * 3.0}s"
      transform={puff.placement()}
      d={cloud}
      fill="#f1e6ff"
      opacity="0.35"
    />
  }
}

pub view Rain() {
  <g class="pour" stroke="#bfe2ff" stroke-width="1.4" stroke-dasharray="12 28" opacity="0.55">
    for streak in 0..11 {
      <path d="M{558 + streak * 11} {345 + streak * 17 % 28}l-26 175"/>
    }
  </g>
  <path class="lit far-rock" transform="translate(610 376)" d={cloud}/>
}

pub view Storm() {
  <path class="lightning" d="M918 335L894 400H912L886 470L938 385H918L940 335Z" fill="#fff4b8"/>
  <path transform="translate(965 330) scale(1.1)" d={cloud} fill="#3b3a68"/>
  <path transform="translate(915 345) scale(-1.1 1)" d={cloud} fill="#2b2a50"/>
}

pub view Rainbow() {
  for band, color in rainbow_colors key band {
    radius = 260 - band * 8
    <path
      d="M{640 - radius} 520a{radius} {radius} 0 0 1 {2 * radius} 0"
      fill="none"
      stroke={color}
      stroke-width="8"
      stroke-linecap="butt"
      opacity="0.4"
    />
  }
}

pub view Wind() {
  for number, placement in [
    "translate(300 290)",
    "translate(20 320) scale(0.7)",
    "translate(560 190) scale(0.8)",
  ]
      key number {
    <path
      class="flow"
      transform={placement}
      d="M0 0Q50 -14 100 -4C135 2 140 -34 118 -32C104 -30 106 -16 116 -17M20 14Q80 4 140 14C166 18 164 42 148 38"
      fill="none"
      stroke="#e4f0ff"
      stroke-width="2"
      stroke-dasharray="150 50"
      opacity="0.45"
    />
  }
}

pub view Mist() {
  <radialGradient id="mist">
    <stop offset="0" stop-color="#e6e0ff" stop-opacity="0.55"/>
    <stop offset="1" stop-color="#e6e0ff" stop-opacity="0"/>
  </radialGradient>
  <g class="drift" fill="url(#mist)">
    <ellipse cx="170" cy="505" rx="260" ry="34"/>
    <ellipse cx="540" cy="524" rx="220" ry="22"/>
    <ellipse cx="360" cy="640" rx="180" ry="18" opacity="0.6"/>
  </g>
}
