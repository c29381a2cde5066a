// The picture: the family tree, in front of the world that it's making.
import icons { Icon }
import ./banner/banner { Banner }
import ./fall { Fall }
import ./landscape { Landscape }
import ./masthead { Masthead }
import ./narrator { Narrator, Proclamation }
import ./play
import ./save
import ./tree { Tree }

pub view Stage() {
  var is_tree_hidden = false

  // The family steps aside when its work is done, and comes back for a new age.
  task unveil_the_whole_world {
    restart on play.family.is_whole(), play.era

    @is_tree_hidden = play.family.is_whole()
  }

  <div class="stage">
    if save.has_notice { <SaveNotice/> }
    <div class="scene" class.veiled={not @is_tree_hidden and play.family.has(:sun)}>
      <Landscape present={play.family.domains()}/>
      <Masthead/>
      if not @is_tree_hidden { <Tree key={play.era}/> }
      <Proclamation is_tree_hidden={@is_tree_hidden}/>
      <button class="small behold" on.click={@is_tree_hidden = not @is_tree_hidden}>
        <Icon name={icons.eye}/>
        if @is_tree_hidden { "Show the family" } else { "Behold the world" }
      </button>
    </div>
    <Narrator/>
    match play.reign.standing {
      :secure => {}
      :besieged(house, seconds_left) => <Banner house={house} seconds_left={seconds_left}/>
      :deposed(house) => <Fall house={house}/>
    }
  </div>
}

// It has a strip of its own, since a toast that stayed would cover Earth and Night on a phone.
view SaveNotice() {
  <div class="notice alert warning">
    <p role="alert">
      "Your saved game couldn't be read. It has been set aside, not erased, and a new game has begun."
    </p>
    <button class="small" aria-label="Dismiss the notice" on.click={save.dismiss_notice()}>
      "Dismiss"
    </button>
  </div>
}
