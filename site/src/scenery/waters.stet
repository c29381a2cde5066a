// The sea, and what's in it.
import ./scatter { scatter }

const waves = scatter(26, x: 600, y: 545, width: 400, height: 210)
const glints = scatter(16, x: 735, y: 524, width: 70, height: 80)

pub view Sea() {
  <linearGradient id="sea" x2="0" y2="1">
    <stop offset="0" class="horizon"/>
    <stop offset="1" stop-color="#0c2547"/>
  </linearGradient>
  <rect y="520" width="1000" height="280" fill="url(#sea)"/>
  <rect y="520" width="1000" height="280" fill="#06536b" opacity="0.45"/>
  for glint in glints {
    <path
      transform={glint.placement()}
      d="M-18 0H18"
      stroke="#ffeec2"
      stroke-width="2"
      opacity="0.3"
    />
  }
}

pub view Tides() {
  for wave in waves {
    <path
      class="bob"
      style.animation-delay="{wave.phase}s"
      transform={wave.placement()}
      d="M-20 0Q-12 1 -8 -5Q-2 3 6 -5Q10 1 18 0"
      fill="none"
      stroke="#c8f1ff"
      stroke-width="1.6"
      opacity="0.5"
    />
  }
}

pub view Rivers() {
  <path
    class="lit water"
    d="M268 507Q330 528 300 548Q268 574 370 596Q420 610 440 634Q480 668 621 686Q610 668 574 650Q500 644 474 620Q446 592 380 582Q298 570 316 550Q342 526 274 507Z"
  />
  <path
    class="flow"
    d="M310 548Q284 572 376 589Q432 602 456 627Q490 656 585 664"
    fill="none"
    stroke="#e2f8ff"
    stroke-width="1.5"
    stroke-dasharray="10 30"
    opacity="0.6"
  />
}

pub view Islands() {
  <path class="lit hill" d="M630 528Q655 508 672 518Q690 512 705 528Z"/>
  <path class="lit sand" d="M810 572Q875 548 950 572Q880 582 810 572Z"/>
  <path class="lit hill" d="M828 568Q875 532 930 568Z"/>
  for number, placement in ["translate(868 556)", "translate(895 560) scale(-0.75 0.75)"]
      key number {
    <path
      class="lit pine"
      transform={placement}
      d="M-2 0Q0 -22 -7 -38Q-20 -40 -28 -28Q-26 -46 -10 -43Q-16 -52 -26 -52Q-12 -59 -5 -46Q4 -58 16 -50Q4 -50 0 -43Q14 -44 17 -29Q8 -39 -3 -38Q5 -20 3 0Z"
    />
  }
}

pub view Whales() {
  <g class="bob" transform="translate(735 665)">
    <path
      fill="#16294d"
      d="M-52 0Q-54 -30 -20 -29Q10 -28 32 -8Q44 -6 47 -20Q36 -24 35 -35Q47 -34 51 -27Q58 -35 68 -32Q65 -22 55 -19Q56 -4 46 0Z"
    />
    <circle cx="-36" cy="-11" r="1.8" fill="#d5f3ff"/>
    <path d="M-62 1H58" stroke="#c8f1ff" stroke-width="2" stroke-dasharray="24 7" opacity="0.6"/>
    <path
      class="twinkle"
      d="M-26 -33Q-27 -56 -40 -50M-26 -33Q-25 -58 -12 -50M-26 -33V-60"
      fill="none"
      stroke="#d5f3ff"
      stroke-width="2"
    />
  </g>
}

pub view Serpents() {
  <g
    class="bob"
    transform="translate(860 715)"
    fill="none"
    stroke="#46c2a0"
    stroke-width="10"
    stroke-linecap="butt"
  >
    <path d="M-30 0Q-18 -22 -24 -38T-46 -46M-8 0A16 22 0 0 1 24 0M42 0A12 15 0 0 1 66 0"/>
    <path
      fill="#46c2a0"
      stroke="none"
      d="M-38 -54L-32 -66L-46 -55Q-60 -52 -68 -43L-54 -43L-63 -36Q-48 -35 -38 -42ZM78 0L92 -20L88 0Z"
    />
    <circle cx="-50" cy="-48" r="1.8" fill="#fff1a8" stroke="none"/>
    <path d="M-44 1H98" stroke="#c8f1ff" stroke-width="2" stroke-dasharray="24 7" opacity="0.6"/>
  </g>
}

pub view Ships() {
  for number, placement in ["translate(675 592)", "translate(822 618) scale(0.7)"] key number {
    <g class="bob" style.animation-delay="{-2 * number}s" transform={placement}>
      <path
        fill="#43261f"
        d="M-32 -16Q-26 -7 -16 -7H-1V-54H1V-7H18Q28 -8 31 -20Q36 2 16 3H-16Q-30 2 -32 -16Z"
      />
      <path fill="#fbeed2" d="M-17 -49H17Q23 -30 16 -13H-18Q-12 -30 -17 -49Z"/>
      <path fill="#c9503f" d="M-5 -49H5Q11 -30 4 -13H-6Q0 -30 -5 -49Z"/>
    </g>
  }
}
