// Finds which links of a fit could take the blame for one that was left out of it.
//
// A new fit without each link would take minutes in a large array. But leaving one out only moves
// the antennas along one pattern, as far as its residual was pulling them, so one fit will do.
import ../cross_check { Mainstay }
import ../fit { Fit, tolerance }
import ../network { Link }

// Two explanations are about as good if their sums of (residual / uncertainty)² are closer than
// this.
const margin = 9.0

// Without the link at `rival`, the others don't contradict the blamed link. Fitting that one in its
// place raises the sum of squares by `rise`.
pub data Swap { rival: Size, rise: F64 }

// `members` are the links that don't dominate their loops, with the largest leverage first.
// `max_deviations` is the most that any of them is out.
pub type Blame {
  pub readonly fitted: Fit,
  dominant: List<(Size, Mainstay)>,
  members: List<Member>,
  max_deviations: F64,
}

// `spread` is the standard deviation of the link's residual, and `deviations` is the residual over
// that, with its sign.
data Member { at: Size, link: Link, leverage: F64, spread: F64, deviations: F64 }

pub fn Blame.new(count: Size, links: [Link], is_left_out: [Bool]) -> Blame {
  claim identical(result.fitted, Fit.without(count, links, is_left_out))

  fitted = Fit.without(count, links, is_left_out)
  var positions = List<Size>(), members = List<Member>()
  for at, link in links {
    if is_left_out[at] { continue }
    if cross_check.dominates(link, fitted) {
      positions.push(at)
    } else {
      leverage = fitted.leverage(link)
      spread = link.uncertainty * (1.0 - leverage).sqrt()
      deviations = fitted.residual(link) / spread
      members.push(Member { at, link, leverage, spread, deviations })
    }
  }

  members.sort_by(one => -one.leverage)
  mainstays =
    cross_check.find_mainstays(count, positions.map(at => links[at]), members.map(one => one.link))
  Blame {
    dominant: List.filled_by(positions.size, index => (positions[index], mainstays[index])),
    max_deviations: members.map(one => one.deviations.abs()).max() else 0.0,
    members,
    fitted,
  }
}

// Returns the positions of the links that could as well take the blame.
pub fn Blame.rivals(self, blamed: Link) -> List<Size> {
  @swaps(blamed).filter(one => one.rise < margin).map(one => one.rival)
}

// Returns the swap that lowers the sum of squares most, if it's clearly the better explanation.
pub fn Blame.better_swap(self, blamed: Link) -> Swap? {
  @swaps(blamed).filter(one => one.rise < -margin).min_by(one => one.rise)
}

// Returns every swap that would clear a link, whatever it does to the sum of squares. One that the
// fit agrees with has no blame to pass on.
fn Blame.swaps(self, blamed: Link) -> List<Swap> {
  if not @fitted.contradicts(blamed) { return [] }

  (a, b) = (blamed.first, blamed.second)
  between = @fitted.variance(a, b)
  miss = Miss { size: @fitted.residual(blamed), variance: blamed.variance() + between }

  var swaps = List<Swap>()
  for (rival, one) in @dominant {
    if one.is_on_no_loop() {
      // If it's all that joins the ends, the two are on a lone loop, and either fits exactly.
      if one.share(a, b).abs() > 0.5 { swaps.push(Swap { rival, rise: 0.0 }) }
    } else if miss.rise(one.sway(a, b), @fitted.residual(one.link) / one.spread()) is some(rise) {
      swaps.push(Swap { rival, rise })
    }
  }

  for one in @members {
    // No link sways a difference by more than this, so those that are left can't clear it either.
    max_sway = (between * one.leverage / (1.0 - one.leverage)).sqrt()
    if miss.size.abs() > max_sway * @max_deviations + miss.limit(max_sway) { break }

    sway = @fitted.covariance(blamed, one.link) / one.spread
    if miss.rise(sway, one.deviations) is some(rise) { swaps.push(Swap { rival: one.at, rise }) }
  }

  swaps
}

// How far the blamed link is from the fit. Without a link that sways its ends by `sway`, the
// variance grows by the square of that, and the size by `sway` for each of that link's deviations.
data Miss { size: F64, variance: F64 }

fn Miss.limit(self, sway: F64) -> F64 { tolerance * (@variance + sway * sway).sqrt() }

// Returns none if the blamed link would still be contradicted.
fn Miss.rise(self, sway: F64, deviations: F64) -> F64? {
  size = @size + sway * deviations
  if size.abs() > @limit(sway) { return none }
  size * size / (@variance + sway * sway) - deviations * deviations
}
