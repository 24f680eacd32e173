// Tonight's desk: how big it is, whether the show fits, and what's on each channel.
import locale
import ../rules/outline { or_unnamed }
import ../rules/tour { Verdict }
import ../state
import ./desk_size { SizeControls }
import ./shortfall { Shortfall }
import ./strips { Strips }

pub view MixingDesk() {
  live show = state.show

  <section class="desk dark" aria-label="Desk">
    <header>
      <hgroup>
        <h2>{or_unnamed(@show.venue)}</h2>
        <p>{locale.date(@show.date, style: :full)}</p>
      </hgroup>
      <Readout verdict={state.verdict} size={@show.desk.size}/>
    </header>
    <Strips verdict={state.verdict} size={@show.desk.size}/>
    if @show.played is none { <SizeControls key={@show.id}/> }
  </section>
  if state.verdict is :short(by) { <Shortfall by={by}/> }
}

view Readout(verdict: Verdict, size: Int) {
  <dl class="readout" aria-live="polite" aria-atomic="true">
    match verdict {
      :fits(sheet) => {
        <div><dt>"In use"</dt><dd>{sheet.channels_used()}<small>" of {size}"</small></dd></div>
        <div>
          <dt>"Sacrifice"</dt><dd class.hurts={sheet.sacrifice() > 0}>{sheet.sacrifice()}</dd>
        </div>
      }
      :short(by) => {
        <div><dt>"Needs at least"</dt><dd class="short">{size + by}</dd></div>
        <div><dt>"Short by"</dt><dd class="short">{by}</dd></div>
      }
    }
  </dl>
}
