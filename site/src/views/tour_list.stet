// The shows of the tour, each with how it fares on its desk.
import locale
import ../rules/outline { or_unnamed }
import ../rules/tour { Show }
import ../state

pub view TourList() {
  <nav class="tour" aria-label="Shows">
    <h2>{or_unnamed(state.tour.band.name)}</h2>
    <ul>
      for show in state.tour.shows { <li><ShowButton show={show}/></li> }
    </ul>
  </nav>
}

view ShowButton(show: Show) {
  live verdict = state.tour.verdict_on(show)

  <button
    class="plain show"
    aria-current={show.id == state.show.id}
    on.click={state.choose_show(show.id)}
  >
    <span class="size" class.is-short={@verdict is :short(_)}>
      <b>{show.desk.size}</b>
      <small>"ch"</small>
    </span>
    <span class="venue">{or_unnamed(show.venue)}</span>
    <small class="detail">
      "{locale.date(show.date, style: :month_and_day)} · "
      match @verdict {
        :short(by) => <span class="danger">"{by} short"</span>
        :fits(_) if show.played is not none => "played"
        :fits(sheet) => "sacrifice {sheet.sacrifice()}"
      }
    </small>
  </button>
}
