// The small signs that stand for domains.
import icons
import ./rules/domains { Domain }

pub table sigil(domain: Domain) -> icons.Drawing {
  :earth     => icons.earth
  :night     => icons.eclipse
  :sky       => icons.orbit
  :sea       => icons.waves
  :stars     => icons.sparkles
  :rain      => icons.cloud_rain
  :mountains => icons.mountain
  :sun       => icons.sun
  :moon      => icons.moon
  :islands   => icons.tree_palm
  :mist      => icons.cloud_fog
  :forest    => icons.trees
  :rivers    => icons.droplets
  :clouds    => icons.cloud
  :wind      => icons.wind
  :fire      => icons.flame
  :dawn      => icons.sunrise
  :tides     => icons.shell
  :rainbow   => icons.rainbow
  :dreams    => icons.eye_closed
  :snow      => icons.snowflake
  :storm     => icons.zap
  :flowers   => icons.flower
  :grain     => icons.wheat
  :beasts    => icons.paw_print
  :birds     => icons.bird
  :whales    => icons.fish
  :aurora    => icons.audio_waveform
  :serpents  => icons.worm
  :song      => icons.music
  :love      => icons.heart
  :mortals   => icons.person_standing
  :ships     => icons.sailboat
  :cities    => icons.castle
  :death     => icons.skull
  :myth      => icons.scroll_text
}

// A domain's sign in its house's color, for beside its name.
pub view Sigil(domain: Domain) {
  <span class="tinted house-{domain.house.name}"><icons.Icon name={sigil(domain)}/></span>
}

pub view NamedSigil(domain: Domain) {
  <span class="named-sigil"><Sigil domain={domain}/>{domain.label}</span>
}
