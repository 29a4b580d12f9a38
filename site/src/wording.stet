// Wording that the stage and the studio share.
import ./eyes

pub fn in_seconds(fade_ms: Int) -> Text {
  if fade_ms >= eyes.longest_fade_ms { return "a minute or more" }
  "{(F64(fade_ms) / 1000.0).to_fixed(1)} s"
}
