// What's handed to the venue: the input list, the changes from the last show, and what was given
// up.
import icons { Icon }
import locale
import widgets/toasts
import ../rules/changes { Change, changes, spot_of }
import ../rules/outline { or_unnamed }
import ../rules/sheet { Sheet }
import ../rules/wording { Kind, changes_text, details, instruction, kind_of, list_text }
import ../state/state
import ../state/tonight
import ./input_table { InputTable }
import ./player { Dot }

live title = "{or_unnamed(state.band.name)} at {or_unnamed(state.show.venue)}"
live date = locale.date(state.show.date, style: :long)

pub view Paperwork() {
  <article class="paperwork">
    match tonight.verdict {
      :fits(sheet) => <Papers sheet={sheet}/>
      :short(by) => {
        <h2>{@title}</h2>
        <p class="empty">
          "There’s no input list yet, since the desk is {by.with_noun("channel", "channels")} short."
        </p>
      }
    }
  </article>
}

view Papers(sheet: Sheet) {
  live changed: List<Change> = if tonight.previous is some((_, before)) {
    changes(before, sheet)
  } else {
    []
  }

  live working = state.show.desk.working_channels()
  live since = tonight.previous.map(((show, _)) => "Changes from {or_unnamed(show.venue)}")

  action copy_text() {
    skip if running

    var text = "{@title}, {@date}\n\n{list_text(sheet, state.show.desk)}"
    if @since is some(heading) { text += "\n{heading}\n{changes_text(@changed)}" }
    if await Clipboard.write(text) {
      toasts.show("Copied, and ready to send to the venue.", kind: :success)
    } else {
      toasts.show("This browser wouldn’t copy it.", kind: :error)
    }
  }

  <header>
    <hgroup>
      <h2>{@title}</h2>
      <p>"{@date} · {sheet.channels_used()} of {@working.with_noun("channel", "channels")}"</p>
    </hgroup>
    <div class="row screen-only">
      <button on.click={copy_text()}><Icon name={icons.clipboard}/>"Copy as text"</button>
      <button class="primary" on.click={Window.print()}><Icon name={icons.printer}/>"Print"</button>
    </div>
  </header>
  <div class="sheets">
    <div class="column">
      <InputTable sheet={sheet} desk={state.show.desk} changes={@changed}/>
      <Compromises sheet={sheet}/>
    </div>
    <section class="changes">
      <h3>{@since else "Changes"}</h3>
      if @since is none {
        <p class="muted">"No earlier show has an input list to compare with."</p>
      } else if @changed.is_empty() {
        <p class="muted">"Nothing changes."</p>
      }
      for kind in Kind.all {
        <ChangeList kind={kind} changes={@changed.filter(change => kind_of(change) == kind)}/>
      }
    </section>
  </div>
}

view ChangeList(kind: Kind, changes: List<Change>) {
  if changes.is_empty() { return }

  <h4>{kind.heading}</h4>
  <ul data-kind={kind}>
    for index, change in changes key index {
      feed = spot_of(change).feed
      <li>
        <Dot player={feed.player}/>
        <span>"{feed.name} " <small>{details(feed)}</small>" "</span>
        <b>{instruction(change)}</b>
      </li>
    }
  </ul>
}

view Compromises(sheet: Sheet) {
  <section class="compromises">
    <h3>"What’s sacrificed"</h3>
    if sheet.compromises.is_empty() {
      <p class="muted">"Nothing. Everything in the set has its full setup."</p>
    } else {
      <ul>
        for index, it in sheet.compromises key index {
          <li>
            <Dot player={it.player}/><span>"{it.subject}: {it.remedy} "</span><b>{it.sacrifice}</b>
          </li>
        }
        <li class="total"><span>"Total "</span><b>{sheet.sacrifice()}</b></li>
      </ul>
    }
  </section>
}
