// The band that a first visit shows. It takes 32 channels in full.
import ../rules/outline { Branch, Id, Input, Inputs, Score }

pub const kit = 11
pub const pad = 12
pub const bass = 21
pub const bass_synth = 22
pub const lead_guitar = 31
pub const lap_steel = 32
pub const banjo = 33
pub const harmony = 34
pub const piano = 41
pub const synth = 42
pub const glockenspiel = 43
pub const trumpet = 44
pub const low_harmony = 45
pub const acoustic = 51
pub const rhythm_guitar = 52
pub const harmonica = 53
pub const voice = 54

pub fn sample_band() -> Branch {
  group(0, "Low Tide Radio", [marta(), dev(), ines(), theo(), june()])
}

fn marta() -> Branch {
  (kick, snare) = (mono("Kick", "Beta 52"), mono("Snare", "SM57"))
  (floor_tom, overhead) = (mono("Floor tom", "e604"), mono("Overhead", "KM 184"))
  overheads = stereo("Overheads", "KM 184", 4)
  extras = [mono("Snare under", "SM57"), mono("Hi-hat", "SM81"), mono("Rack tom", "e604")]

  drums = instrument(kit, "Drum kit", [kick, snare] + extras + [floor_tom, overheads])
    .with_fallback("Five mics", 6, [kick, snare, floor_tom, overheads])
    .with_fallback("Three mics", 15, [kick, snare, overhead])
    .with_fallback("Kick and overhead", 26, [kick, overhead])
    .with_fallback("One mic", 45, [mono("Whole kit", "M 160")])

  group(1, "Marta", [drums, instrument(pad, "Sample pad", [stereo("Pad", "DI", 2)])])
}

fn dev() -> Branch {
  direct = mono("Bass DI", "DI")
  strings = instrument(bass, "Bass", [direct, mono("Bass cab", "RE20")])
    .with_fallback("DI only", 2, [direct])

  group(2, "Dev", [strings, instrument(bass_synth, "Bass synth", [mono("Bass synth", "DI")])])
    .with_fallback("A/B box", 9, [hearing(direct, [bass, bass_synth])])
}

fn ines() -> Branch {
  amp = mono("Lead amp", "SM57")
  guitar = instrument(lead_guitar, "Lead guitar", [amp, mono("Lead ribbon", "R-121")])
    .with_fallback("One mic", 3, [amp])
  steel = instrument(lap_steel, "Lap steel", [mono("Lap steel", "e906")])
  five_string = instrument(banjo, "Banjo", [mono("Banjo", "DPA 4099")])
  strings = group(6, "Strings", [guitar, steel, five_string])
    .with_fallback("Share one amp", 8, [hearing(amp, [lead_guitar, lap_steel])])

  group(3, "Ines", [strings, instrument(harmony, "High harmony", [mono("Ines vocal", "SM58")])])
}

fn theo() -> Branch {
  lower = instrument(piano, "Piano", [stereo("Piano", "DI", 5)])
  upper = instrument(synth, "Synth", [stereo("Synth", "DI", 7)])
  keyboards = group(7, "Keyboards", [lower, upper])
    .with_fallback("Own submixer", 5, [hearing(stereo("Keys mix", "DI", 6), [piano, synth])])

  (glock, vocal) = (mono("Glock", "SM81"), mono("Theo vocal", "SM58"))
  bells = instrument(glockenspiel, "Glockenspiel", [glock])
  horn = instrument(trumpet, "Trumpet", [mono("Trumpet", "MD 421")])
  two_mics: Inputs = [hearing(glock, [glockenspiel]), hearing(vocal, [trumpet, low_harmony])]
  stands = group(8, "Mic stands", [bells, horn, instrument(low_harmony, "Low harmony", [vocal])])
    .with_fallback("Trumpet on the vocal mic", 7, two_mics)
    .with_fallback("One mic for all", 17, [hearing(vocal, [glockenspiel, trumpet, low_harmony])])

  group(4, "Theo", [keyboards, stands])
}

fn june() -> Branch {
  (pickup, amp) = (mono("Acoustic DI", "DI"), mono("Rhythm amp", "e906"))
  wooden = instrument(acoustic, "Acoustic guitar", [pickup, mono("Acoustic mic", "KM 184")])
    .with_fallback("Pickup only", 3, [pickup])
  guitars = group(9, "Guitars", [wooden, instrument(rhythm_guitar, "Rhythm guitar", [amp])])
    .with_fallback("Both through the amp", 16, [hearing(amp, [acoustic, rhythm_guitar])])

  vocal = mono("June vocal", "Beta 58")
  singing = instrument(voice, "Lead vocal", [vocal, stereo("Vocal FX", "DI", 3)])
    .with_fallback("No pedals", 11, [vocal])
  harp = instrument(harmonica, "Harmonica", [mono("Harmonica", "520DX")])
  front = group(10, "Front mics", [singing, harp])
    .with_fallback("One mic, no pedals", 15, [hearing(vocal, [voice, harmonica])])

  group(5, "June", [guitars, front])
}

fn mono(name: Str, mic: Str) -> Input { Input { name, mic } }

fn stereo(name: Str, mic: Str, in_mono: Score) -> Input {
  Input { name, mic, signal: :stereo(in_mono) }
}

fn hearing(input: Input, hears: List<Id>) -> Input { Input { ..input, hears } }

fn instrument(id: Id, name: Str, inputs: Inputs) -> Branch {
  Branch { id, name, content: :instrument(inputs) }
}

fn group(id: Id, name: Str, children: List<Branch>) -> Branch {
  Branch { id, name, content: :group(children) }
}
