// Says that a show doesn't fit, and what could be done about it.
import icons { Icon }
import ../rules/advice { Cut, helpful_cuts }
import ../rules/outline { or_unnamed }
import ../state/state
import ./set_list { cut_song }

pub view Shortfall(by: Int) {
  live desk = state.show.desk
  live cuts = helpful_cuts(state.tour, state.show)

  <div class="alert danger shortfall">
    <Icon name={icons.triangle_alert}/>
    <div class="stack" style.--gap="0.5rem">
      <p>
        <strong>"{by.with_noun("channel", "channels")} short."</strong>
        " Folded as far as it goes, this set needs {@desk.size + by} channels, "
        if @desk.dead is some(dead) and dead <= @desk.size + by { "counting dead channel {dead}, " }
        "and the desk has {@desk.size}. "
        if @cuts.is_empty() {
          "Cutting any one song won’t help, so it needs a simpler fallback or a bigger desk."
        } else {
          "Add a simpler fallback, or cut a song."
        }
      </p>
      if not @cuts.is_empty() {
        <div class="row">
          for cut in @cuts key cut.song.id {
            <button class="small" on.click={cut_song(cut.song.id)}>{describe(cut)}</button>
          }
        </div>
      }
    </div>
  </div>
}

fn describe(cut: Cut) -> Text {
  outcome = if cut.still_short == 0 { "it fits" } else { "it’s {cut.still_short} short" }
  "Cut {or_unnamed(cut.song.title)}, and {outcome}"
}
