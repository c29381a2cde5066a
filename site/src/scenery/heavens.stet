// The sky, and the lights in it.
import ./scatter { scatter }

const stars = scatter(110, height: 430)
const bright_stars = scatter(9, y: 70, height: 300)
const dreams = scatter(9, x: 40, y: 400, width: 300, height: 130)

pub view Night() {
  <radialGradient id="night" cx="0.5" cy="0.35" r="0.75">
    <stop offset="0" stop-color="#281c52"/>
    <stop offset="1" stop-color="#06050e"/>
  </radialGradient>
  <rect width="1000" height="800" fill="url(#night)"/>
  <g transform="translate(500 300)">
    <g class="churn" fill="#9d82ff" opacity="0.09">
      for arm in 0..9 {
        <path
          transform="rotate({arm * 40})"
          d="M12 0C110 -40 210 70 150 230S-120 520 -380 520C-110 480 80 360 130 220S110 -28 12 0Z"
        />
      }
    </g>
  </g>
}

pub view Sky() {
  <linearGradient id="sky" x2="0" y2="1">
    <stop offset="0" class="zenith"/>
    <stop offset="0.65" class="horizon"/>
    <stop offset="0.9" stop-color="#0a0918"/>
  </linearGradient>
  <rect width="1000" height="800" fill="url(#sky)"/>
}

pub view Dawn() {
  <linearGradient id="dawn" x2="0" y2="1">
    <stop offset="0" stop-color="#a855b5" stop-opacity="0"/>
    <stop offset="0.45" stop-color="#ee7f8c" stop-opacity="0.7"/>
    <stop offset="0.75" stop-color="#ffcf8a"/>
    <stop offset="1" stop-color="#ee7f8c" stop-opacity="0"/>
  </linearGradient>
  <rect y="220" width="1000" height="400" fill="url(#dawn)"/>
}

pub view Stars() {
  <g fill="#fff6dc">
    for star in stars {
      <circle r="1.2" transform={star.placement()} opacity={F64(470 - star.y) / 470.0}/>
    }
    for star in bright_stars {
      <path
        class="twinkle"
        style.animation-delay="{star.phase}s"
        transform={star.placement()}
        d="M0 -8Q1 -1 8 0Q1 1 0 8Q-1 1 -8 0Q-1 -1 0 -8Z"
      />
    }
  </g>
}

pub view Sun() {
  <radialGradient id="sunlight">
    <stop offset="0" stop-color="#ffe2a0" stop-opacity="0.85"/>
    <stop offset="0.35" stop-color="#ffc47a" stop-opacity="0.3"/>
    <stop offset="1" stop-color="#ffc47a" stop-opacity="0"/>
  </radialGradient>
  <g transform="translate(770 430)">
    <circle r="290" fill="url(#sunlight)"/>
    for ray in 0..20 {
      <path
        transform="rotate({ray * 18})"
        d="M-5 54L0 {74 + ray % 2 * 20}L5 54Z"
        fill="#ffe9b0"
        opacity="0.6"
      />
    }
    <circle r="46" fill="#ffeaa0"/>
  </g>
}

pub view Moon() {
  <g transform="translate(150 190)" fill="#eeeaff">
    <circle r="74" opacity="0.04"/>
    <circle r="52" opacity="0.06"/>
    <circle r="34" opacity="0.1"/>
    <path d="M8 -33A34 34 0 1 0 31 14A28 28 0 0 1 8 -33Z"/>
  </g>
}

pub view Aurora() {
  <linearGradient id="aurora" x2="0" y2="1">
    <stop offset="0.1" stop-color="#b06bff" stop-opacity="0"/>
    <stop offset="0.8" stop-color="#5dffc0" stop-opacity="0.55"/>
    <stop offset="1" stop-color="#5dffc0" stop-opacity="0"/>
  </linearGradient>
  <g class="drift" fill="url(#aurora)">
    for band in 0..132 {
      along = F64(band) / 2.0
      <rect
        x={along * 9.0 - 40.0}
        y={150.0 + (along / 6.0).sin() * 34.0 - along * 1.5}
        width="4.5"
        height="150"
        opacity={min(1.0, (66.0 - along) / 25.0)}
      />
    }
  </g>
}

pub view Dreams() {
  for dream in dreams {
    <g
      class="rise"
      style.animation-delay="{dream.phase}s"
      transform={dream.placement()}
      stroke="#ecd9ff"
    >
      <circle r="13" fill="#cfa8ff" fill-opacity="0.3"/>
      <path d="M-8 -2A8 8 0 0 1 -2 -8" fill="none" stroke-width="2"/>
    </g>
  }
}

// A lyre among the stars.
pub view Myth() {
  <g transform="translate(800 150) rotate(14)" fill="#ffe08a">
    <path
      d="M-48 -52L-30 -40L-42 8L-20 48H20L42 8L30 -40L48 -52M-30 -40H30M-12 -40V48M0 -40V48M12 -40V48"
      fill="none"
      stroke="#ffe08a"
      opacity="0.7"
    />
    for number, (x, y) in [(48, -52), (30, -40), (42, 8), (20, 48)] key number {
      for side in [-1, 1] {
        <circle cx={x * side} cy={y} r="9" opacity="0.2"/>
        <circle cx={x * side} cy={y} r="3.2"/>
      }
    }
  </g>
}
