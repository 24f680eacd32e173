// Saves the tour to a file, and replaces it: from a file, with a new band or with the sample.
import browser
import icons { Icon }
import locale
import time
import uploads { FileButton }
import widgets/dialog
import widgets/menus { Menu, MenuItem }
import widgets/toasts
import ../rules/outline { or_unnamed }
import ../rules/saving { read_tour, write_tour }
import ../rules/tour { Tour }
import ../state/state
import ../state/store

pub view TourFiles() {
  <FileButton
    class="ghost"
    aria-label="Open a tour"
    accept=".json,application/json"
    multiple={false}
    on.files={for file in value { open(file) }}
  >
    <Icon name={icons.folder_open}/><span class="wide-only">"Open"</span>
  </FileButton>
  <button class="ghost" aria-label="Download this tour" on.click={download()}>
    <Icon name={icons.download}/><span class="wide-only">"Download"</span>
  </button>
  <Menu aria-label="New tour">
    view label() {
      <Icon name={icons.plus}/><span class="wide-only">"New tour"</span>
    }
    <MenuItem on.click={offer(Tour.blank(today()), "a new band")}>
      "Start with your own band"
    </MenuItem>
    <MenuItem on.click={offer(store.first_tour, "the sample")}>"Load the sample"</MenuItem>
  </Menu>
}

fn today() -> time.Date { locale.local_date(Clock.now()) else time.date(Clock.now()) }

pub fn download() {
  Files.download(File([write_tour(state.tour)], "{or_unnamed(state.band.name)}.json"))
}

action open(file: File) {
  queue if running

  if await Files.read_text(file) is some(text) and read_tour(text) is some(tour) {
    offer(tour, or_unnamed(tour.band.name))
  } else {
    toasts.show("That file isn’t a Fold-down tour, so nothing has changed.", kind: :error)
  }
}

// Undo is forgotten at a reload, so it isn't protection enough for a whole tour.
action offer(tour: Tour, name: Text) {
  skip if running

  question = "Replace this tour with {name}?"
  detail = "This browser keeps one tour at a time. Download this one first if you’ll want it again."
  if await dialog.confirm(question, detail: detail, accept: "Replace", is_destructive: true) {
    state.replace_tour(tour)
  }
}
