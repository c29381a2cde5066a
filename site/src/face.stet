// A deity's mask, drawn round the origin. Its house and its name choose its features.
import ./rules/domains { House }
import ./rules/factions { Mood }

table headdress(house: House, is_plain: Bool) -> Str {
  :sky   | true  => "M-17 -6L-29 -11L-15 -12L-21 -24L-9 -17L-8 -30L0 -19L8 -30L9 -17L21 -24L15 -12L29 -11L17 -6Z"
  :sky   | false => "M-15 2Q-31 -4 -28 -27Q-22 -15 -12 -14ZM15 2Q31 -4 28 -27Q22 -15 12 -14ZM-5 -17L0 -30L5 -17Z"
  :sea   | true  => "M-18 -3Q-27 -20 -13 -25Q-17 -20 -11 -19Q-11 -31 2 -30Q-3 -25 2 -21Q7 -29 17 -24Q11 -22 15 -17Q23 -13 18 -3Z"
  :sea   | false => "M-16 6Q-29 1 -22 -8Q-27 -20 -15 -20Q-12 -31 0 -25Q12 -31 15 -20Q27 -20 22 -8Q29 1 16 6Z"
  :earth | true  => "M-18 -4L-19 -23L-10 -18L0 -31L10 -18L19 -23L18 -4Z"
  :earth | false => "M-12 -11Q-27 -13 -27 -25L-20 -19L-19 -31L-14 -20L-9 -27L-7 -14ZM12 -11Q27 -13 27 -25L20 -19L19 -31L14 -20L9 -27L7 -14Z"
  :night | true  => "M0 -30Q25 -17 23 19L0 12L-23 19Q-25 -17 0 -30Z"
  :night | false => "M-14 -32A14.3 14.3 0 1 0 14 -32A15 15 0 0 1 -14 -32Z"
}

const markings: List<Text> = [
  "M0 -14L2.5 -10.5L0 -7L-2.5 -10.5Z",
  "M-13 5H-8M-12 8H-8M13 5H8M12 8H8",
  "M-4 -13Q0 -7 4 -13",
  "M-7 4V9M7 4V9M0 -15V-10",
  "M-12 -12Q0 -7 12 -12",
  "M-3 15V18M0 15V19M3 15V18M0 -11V-11.5",
]

const rebel_brows: List<Text> = [
  "M-12 -6L-3 -2M12 -6L3 -2",               // A glare.
  "M-12 -3H-3M3 -5Q8 -12 13 -6",            // One raised in scorn.
  "M-12 -3L-4 -8M12 -3L4 -8",               // Wounded.
  "M-13 -3H13M-10 3H-4M10 3H4",             // Narrowed.
  "M-13 -5L-9 -10L-2 -4M13 -5L9 -10L2 -4",  // Arched.
]

const rebel_mouths: List<Text> = [
  "M-5 12.5Q0 8 5 12.5",                                         // A scowl.
  "M-6 12Q2 14 8 7.5",                                           // A smirk.
  "M-7 9H7V14H-7ZM-2.3 9V14M2.3 9V14",                           // Clenched teeth.
  "M-4 12.5A4 4 0 1 0 4 12.5A4 4 0 1 0 -4 12.5",                 // A shout.
  "M-7 9.5H7M-5 9.5L-3.7 14.5L-2.4 9.5M5 9.5L3.7 14.5L2.4 9.5",  // Fangs.
  "M-9 7Q0 20 9 7Q0 12 -9 7Z",                                   // A wicked grin.
  "M-7 13L-3.5 10L0 13L3.5 10L7 13",                             // A snarl.
]

// The numbers of brows, mouths and markings have no common factor, so every mix of them turns up.
fn expression(mood: Mood, looks: Size) -> Text {
  match mood {
    :serene => "M-11 -1Q-7 3 -3.5 -1M11 -1Q7 3 3.5 -1M-4 10Q0 12.5 4 10"
    :content => "M-11 -5Q-7 -7.5 -4 -5.5M11 -5Q7 -7.5 4 -5.5M-5 9Q0 14 5 9"
    :restless => "M-11 -2.5H-3.5M11 -2.5H3.5M-4 11H4"
    :rebellious => rebel_brows[looks % rebel_brows.size] + rebel_mouths[looks % rebel_mouths.size]
  }
}

pub view Face(name: Str, house: House, mood: Mood) {
  live looks = name.bytes.sum(byte => Int(byte))

  <g class="face house-{house.name} {mood.name}">
    <path class="headdress" d={headdress(house, @looks % 2 == 0)}/>
    <path class="mask" d="M-18 -2A18 17 0 0 1 18 -2Q18 17 0 20Q-18 17 -18 -2Z"/>
    <path class="marking" d={markings[@looks / 2 % markings.size]}/>
    <path class="features" d="{expression(mood, @looks)}M0 0V5.5H2"/>
    if mood != :serene {
      <circle class="eye" cx="-7" cy="-0.5" r="2.1"/>
      <circle class="eye" cx="7" cy="-0.5" r="2.1"/>
    }
  </g>
}

// A face by itself, for use outside the tree.
pub view Portrait(name: Str, house: House, mood: Mood) {
  <svg class="portrait" viewBox="-30 -34 60 56" aria-hidden="true">
    <Face name={name} house={house} mood={mood}/>
  </svg>
}
