// Changes and Undo, while another tab is saving too.
import test_tabs { BrowserTab, css, open_tab, role, wait }
import ../helpers { go_to_show, saved_tour, set_channels }
import ../rules/saving { write_tour }
import ../sample/band as sample_band { banjo, piano }
import ../sample/sample { sample_tour }

with test_tabs

test "two tabs keep each other's changes, and neither can undo the other's" {
  (first, second) = (open_tab("/"), open_tab("/"))
  go_to_show(second, "The Ferry Inn")
  set_channels(first, "20")
  set_channels(second, "12")
  wait(1s)
  expect first.texts(css(".show .size b")) == ["32", "20", "12", "24", "6"]
  expect first.is_disabled("Undo")
  second.click("Undo")
  wait(1s)
  expect first.texts(css(".show .size b")) == ["32", "20", "10", "24", "6"]
}

type Field = title | added_instrument | removed_instrument | venue | date

// Opens the field's dialog and changes it, but doesn't save.
fn fill_in(tab: BrowserTab, field: Field) {
  tab.click("Set list")
  tab.click(if field is :venue | :date { "Edit this show" } else { "Edit Slow Thaw" })
  match field {
    :title => tab.type("Title", "Fast Thaw")
    :added_instrument => {
      tab.type("Instruments", "banj")
      tab.click(role(:option, "Banjo"))
    }
    :removed_instrument => tab.click("Remove: Piano")
    :venue => tab.type("Venue", "The New Granary")
    :date => tab.type("Date", "2027-03-11")
  }
}

fn apply(edit expected: Tour, field: Field) {
  match field {
    :title => expected.songs[4].title = "Fast Thaw"
    :added_instrument => expected.songs[4].instruments.push(banjo)
    :removed_instrument => expected.songs[4].instruments.retain(id => id != piano)
    :venue => expected.shows[1].venue = "The New Granary"
    :date => expected.shows[1].date = expected.shows[0].date
  }
}

test "a dialog saves what was changed in it, and keeps all that another tab has changed" {
  set_time_limit(2m)
  ours = Field.all[each(0..Field.all.size)]
  tab = open_tab("/")
  fill_in(tab, ours)

  var expected = sample_tour()
  for theirs in Field.all.filter(it => it != ours) { apply(edit expected, theirs) }
  tab.store(:local, "tour", write_tour(expected))
  tab.click("Save")
  apply(edit expected, ours)
  expect saved_tour(tab) == expected
}

test "Undo keeps another tab's change that this one hadn't yet heard of" {
  tab = open_tab("/")
  var theirs = sample_tour()
  theirs.shows[2].desk.size = 12
  tab.store(:local, "tour", write_tour(theirs), is_heard: false)
  set_channels(tab, "20")
  tab.click("Undo")
  expect tab.texts(css(".show .size b")) == ["32", "16", "12", "24", "6"]
}

test "no step loses another tab's change, whenever that's saved and whether or not it's heard" {
  set_time_limit(3m)
  steps: List<Text> = ["Pairs start on odd channels", "Undo", "Redo", "Undo"]
  (saved_before, is_heard) = (each(0..3), each(true, false))
  tab = open_tab("/")
  for at, step in steps {
    if at == saved_before {
      var theirs = saved_tour(tab)
      theirs.band.name = "High Tide"
      tab.store(:local, "tour", write_tour(theirs), is_heard: is_heard)
    }

    if tab.is_enabled(step) { tab.click(step) }
    if at >= saved_before { expect saved_tour(tab).band.name == "High Tide" }
  }
}
