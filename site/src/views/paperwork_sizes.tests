// The paperwork fits the paper's width and a phone's, however long its names are.
import test_tabs { BrowserTab, css }
import ../helpers { open_on_tour }
import ../rules/outline { Branch, Input, Inputs }
import ../rules/tour { Tour }
import ../rules/tour_edits { mark_played }
import ../sample/band { trumpet }
import ../sample/sample { sample_tour }

with test_tabs

// A sheet of A4 has about this many pixels between its margins.
const paper_width = 720

fn print_preview(tour: Tour) -> BrowserTab {
  tab = open_on_tour(tour)
  tab.resize(paper_width, 1000)
  tab.set_printing(true)
  tab
}

fn expect_all_on_paper(tab: BrowserTab) {
  list = tab.bounding_box(css(".input-list table"))
  expect not list.overlaps(tab.bounding_box(css(".changes")))
  expect not tab.overflows_horizontally(css("html"))
}

test "long names don't push the printed list over its changes" {
  var tour = sample_tour()
  tour.band.change_at(trumpet, it => it.content =
    :instrument([Input { name: "Trumpet/Flugelhorn/Cornet", mic: "Sennheiser/Beyerdynamic" }]))
  expect_all_on_paper(print_preview(tour))
}

fn lengthen_names(edit branch: Branch, tail: Str) {
  branch.name += tail
  for edit fallback in branch.fallbacks {
    fallback.name += tail
    fallback.inputs = lengthened(fallback.inputs, tail)
  }

  match edit branch.content {
    :instrument(inputs) => inputs = lengthened(inputs, tail)
    :group(children) => for edit child in children { lengthen_names(edit child, tail) }
  }
}

fn lengthened(inputs: Inputs, tail: Str) -> Inputs {
  inputs.map(it => Input { ..it, name: it.name + tail, mic: it.mic + tail })
}

fn long_named_tour(tail: Str) -> Tour {
  var tour = sample_tour()
  lengthen_names(edit tour.band, tail)
  for edit show in tour.shows { (show.venue, show.played) = (show.venue + tail, none) }
  mark_played(edit tour, tour.shows[0].id)
  tour
}

test "the printout fits the paper, however long all its names are" {
  set_time_limit(2m)
  expect_all_on_paper(print_preview(long_named_tour("w".repeat(each(0, 10, 100)))))
}

test "on paper and on a phone, a change's channels stay on one line at its end" {
  set_time_limit(2m)
  tab = print_preview(long_named_tour("w".repeat(each(0, 100))))
  if each(true, false) {
    tab.set_printing(false)
    tab.resize(360, 740)
    tab.click("Input list")
  }

  expect not tab.overflows_horizontally(css("html"))
  for kind in ["unplug", "plug_in", "move"] {
    row = "[data-kind={kind}] li:first-child"
    (line, channels) = (tab.bounding_box(css(row)), tab.bounding_box(css("{row} b")))
    expect (channels.x + channels.width - line.x - line.width).abs() < 1.0
    expect channels.height < 25.0 and not channels.overlaps(tab.bounding_box(css("{row} small")))
  }
}
