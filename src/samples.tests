// Small networks for the tests.
import random
import ./network { Link }

pub const count = 7

pub type Node = Int where 0 <= it < count
pub type SmallDelay = Int where -1_000 <= it <= 1_000
pub type SmallUncertainty = Int where 1 <= it <= 30
pub type Exponent = Int where 0 <= it <= 6
pub type Drawn = (Node, Node, SmallDelay, SmallUncertainty)

pub fn link(first: Size, second: Size, delay: Int = 0, uncertainty: Int = 10) -> Link {
  Link { first, second, delay, uncertainty: F64(uncertainty) }
}

// Like the store, this keeps one link for each pair, and none from an antenna to itself.
pub fn links_of(drawn: [Drawn]) -> List<Link> {
  var links = Map<(Int, Int), Link>()
  for (a, b, delay, uncertainty) in drawn {
    if a != b {
      links[(min(a, b), max(a, b))] = link(a, b, delay, uncertainty)
    }
  }

  links.values()
}

// A slow and obvious search.
pub fn are_joined(links: [Link], from: Int, to: Int) -> Bool {
  var reached = Set.of([from])
  for _ in links {
    for one in links {
      if reached.has(one.first) or reached.has(one.second) {
        reached.extend([one.first, one.second])
      }
    }
  }

  reached.has(to)
}

// Every pair of the antennas from `low` up to `high`, all measured as level.
pub fn all_pairs(low: Size, high: Size) -> List<Link> {
  var links = List<Link>()
  for a in low..high {
    for b in a + 1..high { links.push(link(a, b)) }
  }

  links
}

// The antennas are a to z, and then za, zb and so on, so their names are in the order of their
// numbers.
pub fn name(antenna: Size) -> Text {
  letter = antenna % 26
  "z".repeat(antenna / 26) + "abcdefghijklmnopqrstuvwxyz"[letter..letter + 1]
}

// ## Arrays with noise

// An honest measurement's uncertainty in picoseconds, and its error in percent of that. Even 21
// such errors come to under five standard deviations in all, so noise alone makes no loop fail.
pub data Noise { uncertainty: Int, percent: Int }
  where 10 <= uncertainty <= 50 and -100 <= percent <= 100

// Each antenna's true offset, and the noise on each of the pairs that were measured.
pub data Night { truth: [SmallDelay; 7], pairs: [Noise?; 21] }

pub fn honest_link(truth: [SmallDelay], first: Size, second: Size, noise: Noise) -> Link {
  error = noise.uncertainty * noise.percent / 100
  link(first, second, truth[first] - truth[second] + error, noise.uncertainty)
}

pub fn Night.links(self) -> List<Link> {
  var links = List<Link>()
  for at, pair in all_pairs(0, count) {
    if @pairs[at] is some(noise) {
      links.push(honest_link(@truth, pair.first, pair.second, noise))
    }
  }

  links
}

// A small array, sparse or dense, whose links all read level. Their uncertainties run from a
// picosecond to `coarsest`, with every scale as likely.
pub fn uneven_links(edit rng: random.Rng, coarsest: F64) -> List<Link> {
  density = 0.3 + 0.7 * rng.float()
  var links = List<Link>()
  for pair in all_pairs(0, rng.between(3, count)) {
    uncertainty = coarsest.pow(rng.float()).round()
    if rng.chance(density) { links.push(Link { ..pair, uncertainty }) }
  }

  links
}

// A small array, sparse or dense, whose noise is up to `worst` times what its links say.
pub fn understated_links(edit rng: random.Rng, worst: F64) -> List<Link> {
  (density, times) = (0.4 + rng.float(), worst.pow(rng.float()))
  truth = List.filled_by(count, _ => rng.between(-1_000, 1_000))
  var links = List<Link>()
  for pair in all_pairs(0, rng.between(4, count)) {
    if rng.float() > density { continue }
    uncertainty = rng.between(1, 50)
    error = (rng.normal() * times * F64(uncertainty)).round().to_int() else panic("noise is small")
    delay = truth[pair.first] - truth[pair.second] + error
    links.push(link(pair.first, pair.second, delay, uncertainty))
  }

  links
}

// From well inside the noise to a thousand times more, with every scale as likely.
pub data Fault { pick: Size, size: Int, doublings: Int }
  where -100 <= size <= 100 and 0 <= doublings <= 9

pub fn Fault.spoil(self, edit links: [Link]) {
  if not links.is_empty() { links[@pick % links.size].delay += @size * 2.pow(@doublings) }
}

// A small array in which about a quarter of the links are out by the same amount, early or late, as
// when they lock on to the wrong fringe. Such faults agree with each other, so they often tie.
pub fn slipped_links(edit rng: random.Rng) -> List<Link> {
  slip = rng.between(50, 100) * 2.pow(rng.below(6))
  var links = List<Link>()
  for pair in all_pairs(0, rng.between(4, count)) {
    if rng.chance(0.25) { continue }
    noise = Noise { uncertainty: rng.between(10, 50), percent: rng.between(-100, 100) }
    var one = honest_link([0; 7], pair.first, pair.second, noise)
    if rng.chance(0.25) {
      one.delay += if rng.chance(0.5) { slip } else { -slip }
    }

    links.push(one)
  }

  links
}

// A small array of fine and coarse links with honest noise. About a fifth of them have a fault that
// the fine ones can see and the coarse ones hardly can, so it's often a close call which is wrong.
pub fn doubtful_links(edit rng: random.Rng) -> List<Link> {
  var links = List<Link>()
  for pair in all_pairs(0, rng.between(4, count)) {
    if rng.chance(0.2) { continue }
    uncertainty = [5, 5, 10, 50, 100][rng.below(5)]
    noise = (rng.normal() * F64(uncertainty)).round().to_int() else panic("noise is small")
    fault = if rng.chance(0.2) { rng.between(-400, 400) } else { 0 }
    links.push(link(pair.first, pair.second, noise + fault, uncertainty))
  }

  links
}

// Every pair of five or six antennas, fine and coarse, with no noise. One link has a fault that
// only fine ones can see, and another has a gross one.
pub fn two_faults(edit rng: random.Rng) -> List<Link> {
  var links = all_pairs(0, rng.between(5, 6))
  for edit one in links {
    one.uncertainty = [5.0, 5.0, 10.0, 50.0, 100.0][rng.below(5)]
  }

  rng.shuffle(edit links)
  links[0].delay = rng.between(200, 400)
  links[1].delay = [-2_000, -1_000, 1_000, 2_000][rng.below(4)]
  links
}

// Only two coarse links join 4 to the sound antennas, but a fine one joins it to 5. That and 6 are
// bad receivers which nearly agree, so some of their disputed links are hardly widened.
pub fn bad_receivers(edit rng: random.Rng) -> List<Link> {
  var links = all_pairs(0, 4)
  for sound in [0, 1] { links.push(link(sound, 4, 0, rng.between(50, 3_000))) }
  for sound in 0..4 {
    for bad in [5, 6] {
      is_wild = sound >= rng.below(3)
      links.push(link(sound, bad, if is_wild { rng.between(-90_000, 90_000) } else { 0 }))
    }
  }

  links.push(link(4, 5, rng.between(-3_000, 3_000)))
  links.push(link(5, 6, rng.between(-300, 300)))
  links.sorted_by(one => (one.first, one.second))
}
