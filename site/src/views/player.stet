// Each player has a color, which style.css gives to any element with their `data-hue`.
import ../rules/outline { Player }

const hue_count = 8

// Hue 0 is plain tape, for what belongs to the whole band.
pub fn hue_of(player: Player) -> Int {
  if player.number <= 0 { 0 } else { (player.number - 1) % hue_count + 1 }
}

pub view Dot(player: Player) {
  <span class="dot" data-hue={hue_of(player)} title={player.name}></span>
}
