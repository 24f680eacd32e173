// The tour, and which of its shows is on the page. Other files change them only by the functions
// here.
import ./rules/outline { Branch, Id }
import ./rules/standing
import ./rules/tour { Show, Tour }
import ./sample/sample { sample_tour }

pub var tour = sample_tour()

var chosen_show: Id? = none
var chosen_branch: Id? = none

pub live show = @tour.shows.first_where(it => it.id == @chosen_show) else @tour.next_show()
pub live band = @tour.band
pub live needed = @tour.needed(@show.set_list)
pub live verdict = @tour.verdict_on(@show)
pub live standings = standing.standings(@band, @needed, @tour.plan_for(@show).fold)

// The branch that's being edited. Until one is chosen, it's the first instrument.
pub live branch: Branch =
  @band.find(@chosen_branch else @band.instruments().first()?.id else @band.id) else @band

pub fn choose_branch(id: Id) { @chosen_branch = id }
pub fn choose_show(id: Id) { @chosen_show = id }

pub fn change_show(make_change: pure fn(edit Show)) {
  id = @show.id
  @tour.change_show(id, make_change)
}
