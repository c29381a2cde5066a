// The end of a reign: who won, and what lives on.
import widgets/dialog
import ./face { Portrait }
import ./moves
import ./odds { Odds }
import ./play
import ./rules/domains { Domain, House }
import ./rules/economy { heirloom_factor }
import ./rules/factions { faction_domains, leader }
import ./rules/words { age_name, listed }
import ./sigils { NamedSigil }

// There's no way back to the fallen reign, so Escape does nothing. The focus starts on the heading,
// so that a key that was meant for something else doesn't skip the scene.
pub view Fall(house: House) {
  live kept = faction_domains(play.world, house)
  live lost =
    play.family.domains().filter(domain => not domain.is_primordial() and not @kept.has(domain))
  live lost_gifts = @lost.filter(domain => play.world.holder(domain) is not none)

  id = leader(play.world, house) else return
  usurper = play.family.members[id].name

  <dialog.AlertDialog class="fall house-{house.name}" aria-label="You are deposed" on.close={}>
    <Portrait name={usurper} house={house} mood={:rebellious}/>
    <p class="ending">"{age_name(play.game.past.size)} ends"</p>
    <h2 tabindex="-1" autofocus>"{usurper} casts down {play.reign.ruler}"</h2>
    <p>"The {house.faction} has taken the throne. "<Odds house={house}/></p>
    <h3>"What they held lives on"</h3>
    if play.world.gifts.is_empty() and play.world.retractions.is_empty() {
      <p>"They held nothing, since you gave them nothing."</p>
    } else if @kept.is_empty() {
      <p>"They held nothing."</p>
    } else {
      <Domains id="kept" domains={@kept}/>
      <p>"Each will pay {heirloom_factor} times its tribute."</p>
    }
    if not @lost.is_empty() {
      <h3>"The void takes back the rest"</h3>
      <Domains id="lost" domains={@lost}/>
    }
    if not @lost_gifts.is_empty() {
      <p>"You gave {listed(@lost_gifts)} to children who were still loyal, or of another house."</p>
    }
    <button class="primary" on.click={moves.begin_next_age()}>"Reign as {usurper}"</button>
  </dialog.AlertDialog>
}

view Domains(domains: [Domain], ...ul) {
  <ul ...>
    for domain in domains { <li><NamedSigil domain={domain}/></li> }
  </ul>
}
