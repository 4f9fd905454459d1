// Whether a catalog has all that the analyst expects, which is what --floods asks.

pub type FloodCount = Int where it >= 0

// What's known of a catalog's last byte.
pub data Ending { is_lf: Bool }

pub type NotWhole = wrong_count(found: Size, expected: FloodCount) | no_final_lf

// A cut inside the last row can leave the right count and a smaller loss, so the LF is needed too.
// If no count was given, any catalog passes.
pub fn check_whole(flood_count: Size, ending: Ending, given: FloodCount?) {
  claim succeeds == (given is none or given == flood_count and ending.is_lf)

  expected = given else return
  if flood_count != expected { fail NotWhole.wrong_count(flood_count, expected) }
  if not ending.is_lf { fail NotWhole.no_final_lf }
}

pub fn NotWhole.message(self) -> Text {
  match self {
    :wrong_count(1, expected) => "it has 1 flood, but --floods is {expected}"
    :wrong_count(found, expected) => "it has {found} floods, but --floods is {expected}"
    :no_final_lf => "its last line doesn't end with LF, so it may have been cut short"
  }
}
