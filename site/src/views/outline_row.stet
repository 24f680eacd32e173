// One branch of the outline: its name, how it's set up tonight, and what that costs.
import ../rules/outline { Branch, Id, or_unnamed }
import ../rules/standing { Standing }
import ../state/state
import ../state/tonight
import ./player { hue_of }

const most_pips = 10

pub view OutlineRow(id: Id) {
  branch = state.band.find(id) else return
  standing = tonight.standings.get(id) else return
  player = state.band.player_of(id)
  (channels, sacrifice) = (standing.cost.channels, standing.cost.sacrifice)

  <span
    class="branch"
    data-branch={id}
    data-hue={hue_of(player)}
    class.quiet={standing.state is :resting | :absorbed(_)}
  >
    <span class="name" class.player={player.id == id}>{or_unnamed(branch.name)}</span>
    <span class="setup"><Setup branch={branch} standing={standing}/></span>
    if standing.state is :unfolded | :folded(_) {
      <Pips used={channels} full={standing.full_channels}/>
      <span class="channels">{channels}<span class="sr-only">" channels"</span></span>
      <span class="sacrifice">
        if sacrifice > 0 { <span class="sr-only">"sacrifice "</span>"{sacrifice}" }
      </span>
    }
  </span>
}

view Setup(branch: Branch, standing: Standing) {
  match standing.state {
    :resting if branch.instruments().is_empty() => <small>"no instruments yet"</small>
    :resting => <small>"not in the set"</small>
    :absorbed(_) => <small>"folded in"</small>
    :folded(index) => <span class="tag">
      {or_unnamed(branch.fallbacks.get(index)?.name else "")}
    </span>
    :unfolded => {}
  }
  if standing.summed_pairs > 0 { <span class="tag">"mono"</span> }
}

// A filled square for each channel in use, and a hollow one for each that was folded away.
view Pips(used: Int, full: Int) {
  <span class="pips" aria-hidden="true">
    if max(used, full) <= most_pips {
      for index in 0..max(used, full) { <i class.used={index < used}></i> }
    } else {
      "{full} in full"
    }
  </span>
}
