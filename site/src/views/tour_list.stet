// The shows of the tour, each with how it fares on its desk.
import icons { Icon }
import locale
import ../rules/advice { outlook }
import ../rules/outline { or_unnamed }
import ../rules/tour { Show, needed_by }
import ../state/state
import ./show_dialog { ShowDialog }

pub view TourList() {
  var is_adding = false

  <nav class="tour" aria-label="Shows">
    <h2>{or_unnamed(state.tour.band.name)}</h2>
    <ul>
      for show in state.tour.shows { <li><ShowButton show={show}/></li> }
      <li>
        <button class="ghost add" on.click={@is_adding = true}>
          <Icon name={icons.plus}/>"Add a show"
        </button>
      </li>
    </ul>
  </nav>
  if @is_adding {
    <ShowDialog key="new" show={none} on.close={@is_adding = false}/>
  }
}

view ShowButton(show: Show) {
  // These are kept apart so that a change to one show doesn't fold all the others again.
  live needed = needed_by(state.tour.songs, show.set_list)
  live desk = show.desk
  live fare = outlook(state.band, @needed, @desk)

  <button
    class="plain show"
    aria-current={show.id == state.show.id}
    on.click={state.choose_show(show.id)}
  >
    <span class="size" class.is-short={show.played is none and @fare is :short(_)}>
      <b>{show.desk.size}</b>
      <small>"ch"</small>
    </span>
    <span class="venue">{or_unnamed(show.venue)}</span>
    <small class="detail">
      "{locale.date(show.date, style: :month_and_day)} · "
      if show.played is not none {
        "played"
      } else {
        match @fare {
          :short(by) => <span class="danger">"{by} short"</span>
          :fits(sacrifice) => "sacrifice {sacrifice}"
        }
      }
    </small>
  </button>
}
