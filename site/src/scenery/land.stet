// The ground, and what grows from it. A shape with the class `lit` brightens when the Sun is born.
import ./scatter { scatter }

const stones = scatter(11, y: 550, width: 500, height: 150)
const far_trees = scatter(34, y: 535, width: 250, height: 40)
const near_trees = scatter(22, y: 600, width: 230, height: 70)
const stalks = scatter(70, x: 215, y: 722, width: 180, height: 40)
const blooms = scatter(80, y: 768, width: 860, height: 30)
const flakes = scatter(24, y: 340, width: 360, height: 130)
const embers = scatter(7, x: 440, y: 385, width: 30, height: 20)
const petal_colors: [Literal; 4] = ["#ff9db8", "#fff1c9", "#c9a8ff", "#ffb35c"]

const coast = "M0 505Q250 500 500 516Q600 522 560 538Q520 552 590 572Q630 590 560 610Q510 630 580 660Q640 690 610 730L600 800H0Z"

pub view Earth() {
  <path class="lit sand" transform="translate(12 3)" d={coast}/>
  <path class="lit lowland" d={coast}/>
  <path class="lit hill" d="M0 590Q130 560 260 630T560 730V800H0Z"/>
  <path class="lit sand" d="M500 740Q640 680 780 740T960 800H500Z"/>
  <path
    class="lit foreground"
    d="M0 700Q160 680 330 704Q420 716 520 708Q690 694 780 752T920 800H0Z"
  />
  for stone in stones {
    <g transform={stone.placement()}>
      <path class="lit rock" d="M-11 0L-7 -8L3 -11L10 -5L12 0Z"/>
      <path class="lit sand" d="M-7 -8L3 -11L10 -5L12 0L3 -6Z" opacity="0.6"/>
    </g>
  }
}

pub view Mountains() {
  <path class="lit far-rock" d="M0 520V420L45 385L130 450L220 375L290 440L350 395L480 520Z"/>
  <path class="lit rock" d="M-30 520L120 345L200 440L280 320L420 520Z"/>
  <path
    fill="#14103a"
    opacity="0.3"
    d="M120 345L105 410L130 450L100 520H-30ZM280 320L268 390L295 440L260 520H150Z"
  />
}

// Snow can be kept into an age that has no Mountains for it to lie on.
pub view Snow(has_mountains: Bool) {
  if has_mountains { <Snowcaps/> }
  for flake in flakes {
    <circle
      class="sink"
      style.animation-delay="{flake.phase}s"
      transform={flake.placement()}
      r="2"
      fill="white"
    />
  }
}

view Snowcaps() {
  <path
    class="lit white"
    d="M120 345L162 395L138 386L124 408L108 388L76 396ZM280 320L329 390L302 378L286 404L268 380L234 389ZM220 375L197 394L214 392L222 403L233 388ZM45 385L22 403L42 399L52 408L72 406Z"
  />
  <path
    fill="#3a3a8a"
    opacity="0.25"
    d="M120 345L110 390L108 388L76 396ZM280 320L269 381L234 389Z"
  />
}

pub view Fire() {
  <circle class="twinkle" cx="455" cy="412" r="34" fill="#ff7a3c" opacity="0.3"/>
  <path
    fill="#ffb347"
    d="M440 422Q436 402 446 394Q448 404 452 402Q450 386 460 376Q460 394 468 400Q474 410 470 422Z"
  />
  <path fill="#41314f" d="M350 520Q420 470 437 418Q455 425 473 418Q490 480 550 522Z"/>
  <path
    fill="none"
    stroke="#ff7a3c"
    stroke-width="3.5"
    d="M439 420Q455 427 471 420M451 424Q454 448 441 464T432 494M463 424Q464 450 478 468"
  />
  for ember in embers {
    <circle
      class="rise"
      style.animation-delay="{ember.phase}s"
      transform={ember.placement()}
      r="2.4"
      fill="#ffc46b"
    />
  }
}

pub view Forest() {
  for tree in far_trees {
    <path class="lit far-pine" transform={tree.placement()} d="M0 -30L9 0H-9Z"/>
  }
  for tree in near_trees {
    <g transform={tree.placement()}>
      <path
        class="lit pine"
        d="M0 -62L12 -38H7L17 -20H10L21 -3H3V6H-3V-3H-21L-10 -20H-17L-7 -38H-12Z"
      />
      <path fill="#d8ffb0" opacity="0.13" d="M0 -62L12 -38H7L17 -20H10L21 -3H0Z"/>
    </g>
  }
}

pub view Grain() {
  <path
    class="lit stubble"
    d="M215 716Q310 706 396 722Q415 748 398 764Q300 774 208 762Q196 738 215 716Z"
  />
  for stalk in stalks {
    <path
      class="lit wheat"
      transform={stalk.placement()}
      d="M-0.6 0L0 -12Q-4 -18 3 -27Q6 -17 1.2 -12L0.6 0Z"
    />
  }
}

pub view Flowers() {
  for bloom in blooms {
    <g transform={bloom.placement()}>
      <path
        fill={petal_colors[bloom.number % 4]}
        d="M-2 -2A2.8 2.8 0 1 1 2 -2A2.8 2.8 0 1 1 2 2A2.8 2.8 0 1 1 -2 2A2.8 2.8 0 1 1 -2 -2Z"
      />
      <circle r="1.6" fill="#7a4a1d"/>
    </g>
  }
}
