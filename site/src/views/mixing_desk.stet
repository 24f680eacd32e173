// Tonight's desk: how big it is, whether the show fits, and what's on each channel.
import icons { Icon }
import locale
import ../rules/outline { or_unnamed }
import ../rules/patch { Desk }
import ../rules/tour { Show }
import ../rules/tour_edits
import ../rules/verdict { Verdict, has_changed_since }
import ../state/state
import ../state/tonight
import ./dead_channel { DeadChannel }
import ./desk_size { KeepSwitch, SizeControls }
import ./shortfall { Shortfall }
import ./show_dialog { ShowDialog, may_lose_list }
import ./strips { Strips }
import ./unmet_pins { UnmetPins }

pub view MixingDesk() {
  var editing: Show? = none

  live show = state.show

  <section class="desk dark" aria-label="Desk">
    <header>
      <hgroup>
        <h2>{or_unnamed(@show.venue)}</h2>
        <p>{locale.date(@show.date, style: :full)}</p>
      </hgroup>
      <div class="row">
        <button
          class="ghost icon"
          aria-label="Edit this show"
          data-tip="Edit this show"
          on.click={@editing = @show}
        >
          <Icon name={icons.pencil}/>
        </button>
        if @show.played is none {
          <button
            id="mark-played"
            class="small"
            data-tip="Keeps this input list, for the next show to be compared with"
            disabled={tonight.verdict is :short(_)}
            on.click={mark_played()}
          >
            <Icon name={icons.check}/>"Mark as played"
          </button>
        }
      </div>
      <Readout verdict={tonight.verdict} desk={@show.desk}/>
    </header>
    <Strips verdict={tonight.verdict} desk={@show.desk}/>
    if @show.played is none { <SizeControls key={@show.id}/> } else { <Played/> }
  </section>
  if tonight.verdict is :short(by) { <Shortfall by={by}/> }
  <UnmetPins/>
  if @editing is some(seen) {
    <ShowDialog key={seen.id} show={seen} on.close={@editing = none}/>
  }
}

view Played() {
  <div class="played">
    <Icon name={icons.lock}/>
    <p>
      "This show has been played, so its input list is kept as it was."
      if has_changed_since(state.tour, state.show) {
        " The outline or the songs have changed since, and the outline shows how it would fold now."
      }
    </p>
    <DeadChannel/>
    <KeepSwitch/>
    <button id="reopen" class="small" on.click={reopen(state.show)}>"Reopen"</button>
  </div>
}

fn mark_played() {
  id = state.show.id
  state.change(tour => tour_edits.mark_played(edit tour, id))
  Window.focus("reopen")
}

action reopen(show: Show) {
  skip if running

  if await may_lose_list("Reopen", show) {
    state.change(tour => tour_edits.reopen_show(edit tour, show.id))

    // A show that no longer fits can't be marked as played, so that button can't take the focus.
    Window.focus(if tonight.verdict is :fits(_) { "mark-played" } else { "channels" })
  }
}

view Readout(verdict: Verdict, desk: Desk) {
  <dl class="readout" aria-live="polite" aria-atomic="true">
    match verdict {
      :fits(sheet) => {
        <div>
          <dt>"In use"</dt>
          <dd>{sheet.channels_used()}<small>" of {desk.working_channels()}"</small></dd>
        </div>
        <div>
          <dt>"Sacrifice"</dt><dd class.hurts={sheet.sacrifice() > 0}>{sheet.sacrifice()}</dd>
        </div>
      }
      :short(by) => {
        <div><dt>"Needs at least"</dt><dd class="short">{desk.size + by}</dd></div>
        <div><dt>"Short by"</dt><dd class="short">{by}</dd></div>
      }
    }
  </dl>
}
