// The songs and shows that a first visit shows.
import time
import ../rules/outline { Id }
import ../rules/patch { Desk, DeskSize }
import ../rules/tour { Show, Song, Tour }
import ../rules/tour_edits { mark_played }
import ./band {
  acoustic, banjo, bass, bass_synth, glockenspiel, harmonica, harmony, kit, lap_steel, lead_guitar,
  low_harmony, pad, piano, rhythm_guitar, sample_band, synth, trumpet, voice,
}

pub fn sample_tour() -> Tour {
  shows: List<Show> = [
    show(71, "Albion Hall", 11, 32, [61, 62, 63, 64, 65, 66, 67, 68]),
    show(72, "The Old Granary", 12, 16, [61, 62, 64, 65, 66, 68]),
    show(73, "The Ferry Inn", 13, 10, [61, 64, 65, 66, 68]),
    show(74, "Saltmarsh Festival", 19, 24, [62, 61, 63, 67, 66]),
    show(75, "Spindle Records", 20, 6, [65, 64, 68]),
  ]

  var tour = Tour { band: sample_band(), songs: songs(), shows, next_id: 100 }
  mark_played(edit tour, 71)
  tour
}

fn show(id: Id, venue: Str, day: Int, size: DeskSize, set_list: List<Id>) -> Show {
  date = time.Date.parse("2027-03-{day}") else panic("it's a day in March")
  Show { id, venue, date, desk: Desk { size }, set_list }
}

fn songs() -> List<Song> {
  rock: List<Id> = [kit, bass, lead_guitar, rhythm_guitar, voice]
  [
    song(61, "Harbour Lights", rock + [piano, harmony, low_harmony]),
    song(62, "Static Bloom", [kit, pad, bass_synth, lead_guitar, synth, voice]),
    song(63, "Porch Song", [bass, banjo, acoustic, harmonica, voice, harmony]),
    song(64, "Paper Boats", [kit, bass, lap_steel, glockenspiel, acoustic, voice]),
    song(65, "Slow Thaw", [lap_steel, piano, acoustic, voice]),
    song(66, "Brass Weather", rock + [trumpet, synth, harmony]),
    song(67, "Night Bus", [pad, bass_synth, synth, voice, low_harmony]),
    song(68, "Last Ferry Home", [lead_guitar, piano, acoustic, harmonica, voice]),
  ]
}

fn song(id: Id, title: Str, instruments: List<Id>) -> Song { Song { id, title, instruments } }
