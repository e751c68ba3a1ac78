// The vote on a suspect, which poll.stet and recount.stet count in their different ways.
//
// If a suspect were right, the antennas on one side of it would all have to shift by what it misses
// by. So at each boundary between its ends, the links that cross take a vote on that shift. The
// suspect is at fault only if it loses every vote. Where it doesn't lose, the kept links that cross
// are tied with it.
import ../fit { tolerance }
import ../network { Link }

// Votes can be fractions, so anything closer than this is a tie.
pub const min_lead = 0.5

// Each link among `count` antennas is either kept or a suspect.
pub data Voters { count: Size, kept: List<Kept>, suspects: List<Suspect> }

// `at` is a link's position in the list that's being judged.
pub data Kept { at: Size, link: Link }

// `miss` is its residual in the fit of the kept links, and `variance` is that residual's.
pub data Suspect { at: Size, link: Link, miss: F64, variance: F64 }

// Against a shift. A link that's too coarse to rule it out has only part of a vote.
pub fn Kept.vote(self, shift: F64) -> F64 {
  min(1.0, (shift / (tolerance * @link.uncertainty)).powi(2))
}
