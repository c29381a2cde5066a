// The banner's two buttons. They wait out a siege's first second, since a press that comes then was
// meant for something else.
import ../moves
import ../play
import ../rules/domains { House }
import ../rules/economy { feast_price }
import ../rules/reign { siege_seconds }
import ../rules/words { amount }

live challenger = play.reign.standing.challenger()

// Whose first second is over. The countdown alone can't say, since a move may begin a siege just
// before it turns, but it's all there is to go by as the page opens.
var past_first_second: House? = match play.reign.standing {
  :besieged(house, seconds_left) if seconds_left < siege_seconds => house
  else => none
}

task wait_out_the_first_second {
  restart on @challenger

  if @past_first_second == @challenger { return }
  @past_first_second = none
  await sleep(1s)
  @past_first_second = @challenger
}

// The second half of a double click that closes a dialog may land here. It's let through to the
// feast, which must never be missed, and not to the gates.
pub view Answers(house: House, caution_id: HtmlName?) {
  live price = feast_price(play.world)

  <div class="answers">
    <Answer
      house={house}
      can_pay={play.reign.can_pay(@price)}
      data-allow-double-press=""
      on.choose={moves.feast(house)}
    >
      "Feast them for {amount(@price)}"
    </Answer>
    <Answer house={house} aria-describedby={caution_id} on.choose={moves.open_gates()}>
      "Open the gates"
    </Answer>
  </div>
}

// It's never `disabled`, which would take the keyboard's focus from it.
view Answer(house: House, can_pay: Bool = true, on.choose, children: view(), ...button) {
  live is_first_second = @past_first_second != house
  live is_available = can_pay and not @is_first_second
  var was_pushed_in_first_second = false

  <button
    ...
    aria-disabled={not @is_available}
    on.pointerdown={@was_pushed_in_first_second = @is_first_second}
    on.click={
      is_by_pointer = event.click_count > 0
      if @is_available and not (is_by_pointer and @was_pushed_in_first_second) { on.choose() }
    }
  >
    children()
  </button>
}
