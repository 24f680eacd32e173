// Tonight's desk: how big it is, whether the show fits, and what's on each channel.
import locale
import ../rules/outline { or_unnamed }
import ../rules/patch { DeskSize }
import ../rules/tour { Verdict }
import ../state
import ./strips { Strips }

pub view MixingDesk() {
  live show = state.show

  <section class="desk dark" aria-label="Desk">
    <header>
      <hgroup>
        <h2>{or_unnamed(@show.venue)}</h2>
        <p>{locale.date(@show.date, style: :full)}</p>
      </hgroup>
      <Readout verdict={state.verdict} size={@show.desk.size}/>
    </header>
    <Strips verdict={state.verdict} size={@show.desk.size}/>
    <fieldset class="controls" key={@show.id} disabled={@show.played is not none}>
      <label class="size">
        "Channels"
        <input type="number" min="1" max="128" value={@show.desk.size} on.change={resize(value)}/>
      </label>
      <label class="pairs">
        <input
          type="checkbox"
          role="switch"
          checked={@show.desk.pairs_start_odd}
          on.change={set_pairs_start_odd(checked)}
        />
        "Pairs start on odd channels"
      </label>
    </fieldset>
  </section>
}

fn resize(size: DeskSize) { state.change_show(show => show.desk.size = size) }

fn set_pairs_start_odd(is_on: Bool) { state.change_show(show => show.desk.pairs_start_odd = is_on) }

view Readout(verdict: Verdict, size: Int) {
  <dl class="readout" aria-live="polite" aria-atomic="true">
    match verdict {
      :fits(sheet) => {
        <div><dt>"In use"</dt><dd>{sheet.channels_used()}<small>" of {size}"</small></dd></div>
        <div>
          <dt>"Sacrifice"</dt><dd class.hurts={sheet.sacrifice() > 0}>{sheet.sacrifice()}</dd>
        </div>
      }
      :short(by) => {
        <div><dt>"Needs at least"</dt><dd class="short">{size + by}</dd></div>
        <div><dt>"Short by"</dt><dd class="short">{by}</dd></div>
      }
    }
  </dl>
}
