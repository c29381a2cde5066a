// The world behind the family tree. Each domain adds a layer to it. The horizon is at y = 520.
import ./rules/domains { Domain }
import ./rules/words { listed }
import ./scenery/heavens
import ./scenery/life
import ./scenery/weather
import ./scenery/land
import ./scenery/waters

const back_to_front: List<Domain> = [
  :night, :sky, :stars, :aurora, :dawn, :myth, :moon, :sun, :rainbow, :clouds, :wind, :fire,
  :mountains, :snow, :sea, :tides, :rain, :storm, :islands, :ships, :whales, :serpents, :earth,
  :rivers, :mist, :cities, :forest, :grain, :death, :beasts, :flowers, :mortals, :love, :dreams,
  :birds, :song,
]

expect back_to_front.sorted_by(domain => Int(domain)) == Domain.all

pub view Landscape(present: [Domain]) {
  <svg
    class="landscape"
    class.sunlit={present.has(:sun)}
    class.watered={present.has(:rain)}
    viewBox="0 0 1000 800"
    preserveAspectRatio="xMidYMax slice"
    role="img"
    aria-label="A landscape of {listed(present)}"
  >
    for domain in back_to_front {
      if present.has(domain) {
        <g class="layer" data-domain={domain.name}><Layer domain={domain} present={present}/></g>
      }
    }
  </svg>
}

view Layer(domain: Domain, present: [Domain]) {
  match domain {
    :night => <heavens.Night/>
    :sky => <heavens.Sky/>
    :dawn => <heavens.Dawn/>
    :stars => <heavens.Stars/>
    :sun => <heavens.Sun/>
    :moon => <heavens.Moon/>
    :aurora => <heavens.Aurora/>
    :dreams => <heavens.Dreams/>
    :myth => <heavens.Myth/>
    :sea => <waters.Sea/>
    :tides => <waters.Tides/>
    :rivers => <waters.Rivers/>
    :islands => <waters.Islands/>
    :whales => <waters.Whales/>
    :serpents => <waters.Serpents/>
    :ships => <waters.Ships/>
    :earth => <land.Earth/>
    :mountains => <land.Mountains/>
    :snow => <land.Snow has_mountains={present.has(:mountains)}/>
    :fire => <land.Fire/>
    :forest => <land.Forest/>
    :grain => <land.Grain/>
    :flowers => <land.Flowers/>
    :clouds => <weather.Clouds/>
    :rain => <weather.Rain/>
    :storm => <weather.Storm/>
    :rainbow => <weather.Rainbow/>
    :wind => <weather.Wind/>
    :mist => <weather.Mist/>
    :beasts => <life.Beasts/>
    :birds => <life.Birds/>
    :song => <life.Song/>
    :love => <life.Love/>
    :mortals => <life.Mortals/>
    :cities => <life.Cities/>
    :death => <life.Death/>
  }
}
