// A slow and obvious version of the replies, written from README.md. It calls none of the program's
// code, and fits by inverting the normal equations, which the program doesn't.
import ./network { Link }
import ./samples { are_joined, count, name }
import ./scaling { Scale }
import ./verdicts { Verdict }

// ## The fit

// An antenna's offset behind the reference, in picoseconds.
pub data Estimate { offset: F64, variance: F64 }

// Returns none for each antenna that no chain joins to the reference.
pub fn least_squares(links: [Link], reference: Size) -> List<Estimate?> {
  is_joined = List.filled_by(count, antenna => are_joined(links, antenna, reference))
  var normal = List.filled(count, List.filled(count, 0.0)), sums = List.filled(count, 0.0)
  for link in links {
    ends = [(link.first, 1.0), (link.second, -1.0)].filter(((end, _)) => {
      is_joined[end] and end != reference
    })

    for (row, sign) in ends {
      sums[row] += sign * F64(link.delay) / link.uncertainty.powi(2)
      for (column, other_sign) in ends {
        normal[row][column] += sign * other_sign / link.uncertainty.powi(2)
      }
    }
  }

  for antenna in 0..count {
    if antenna == reference or not is_joined[antenna] { normal[antenna][antenna] = 1.0 }
  }

  covariance = inverse(normal)
  List.filled_by(count, antenna => {
    if not is_joined[antenna] { return none }
    offset = List.filled_by(count, other => covariance[antenna][other] * sums[other]).sum()
    variance = if antenna == reference { 0.0 } else { covariance[antenna][antenna] }
    some(Estimate { offset, variance })
  })
}

// Gauss-Jordan elimination. The matrix is positive definite, so no pivot is zero.
fn inverse(matrix: [List<F64>]) -> List<List<F64>> {
  var rows = List.filled_by(count, row => {
    matrix[row] + List.filled_by(count, column => if row == column { 1.0 } else { 0.0 })
  })

  for pivot in 0..count {
    scaled = rows[pivot].map(entry => entry / rows[pivot][pivot])
    rows = rows.map(row => List.filled_by(2 * count, at => row[at] - row[pivot] * scaled[at]))
    rows[pivot] = scaled
  }

  rows.map(row => copy row[count..])
}

// How far a link is from what some others say, and the standard deviation of that.
pub data Miss { picoseconds: F64, deviation: F64 }

// Returns none if the others don't join the link's ends.
pub fn miss(link: Link, others: [Link]) -> Miss? {
  said = try least_squares(others, link.second)[link.first]
  Miss {
    picoseconds: F64(link.delay) - said.offset,
    deviation: (link.uncertainty.powi(2) + said.variance).sqrt(),
  }
}

// ## The scale

// Returns each factor that would be right. They differ only within a millionth of a limit or a tie.
pub fn factors(scale: Scale, links: [Link]) -> List<F64> {
  match scale {
    :fixed(factor) => [F64(factor.units) / 10.0]
    :auto => [50.0 - 1e-6, 50.0 + 1e-6].flat_map(limit => {
      factors_for(triangle_misses(links).filter(one => one <= limit))
    })
  }
}

fn factors_for(misses: [F64]) -> List<F64> {
  if misses.size < 10 { return [1.0] }
  median = misses.sorted_by(one => one)[(misses.size - 1) / 2]
  [-1e-6, 1e-6].map(nudge => (((1.5 * median + nudge) * 10.0).round() / 10.0).clamp(1.0, 20.0))
}

fn triangle_misses(links: [Link]) -> List<F64> {
  var misses = List<F64>()
  for group in 0..2.pow(count) {
    members = List.filled_by(count, antenna => antenna).filter(one => ((group >> one) & 1) == 1)
    sides = links.filter(link => members.has(link.first) and members.has(link.second))
    if members.size == 3 and sides.size == 3 {
      off = miss(sides[0], sides[1..]) else panic("two sides join the third's ends")
      misses.push(off.picoseconds.abs() / off.deviation)
    }
  }

  misses
}

// ## The misfit

// Each link whose ends the earlier ones join closes one more loop.
fn loops(links: [Link]) -> Int {
  List
    .filled_by(links.size, at => are_joined(links[..at], links[at].first, links[at].second))
    .count(closes => closes)
}

fn squares(links: [Link]) -> F64 {
  links.sum(link => {
    off = miss(link, links) else panic("a link joins its own ends")
    (off.picoseconds / link.uncertainty).powi(2)
  })
}

fn misfit(links: [Link]) -> F64? {
  if loops(links) == 0 { return none }
  (squares(links) / F64(loops(links))).sqrt()
}

// Returns both only within a millionth of the limit.
fn checked_or_noisy(accepted: [Link]) -> List<Text> {
  found = misfit(accepted) else return ["checked"]
  excess = found - max(1.5, 1.0 + 3.0 / F64(loops(accepted)).sqrt())
  if excess.abs() <= 1e-6 { return ["checked", "noisy"] }
  if excess > 0.0 { ["noisy"] } else { ["checked"] }
}

// ## The vote

// Tries every group of antennas that could shift to clear a suspect. Returns the least by which the
// votes against the shift exceed those for it. A suspect that isn't joined to it has no vote.
pub fn smallest_lead(suspect: Link, kept: [Link], suspects: [Link]) -> F64 {
  shift = miss(suspect, kept) else panic("it was cut off")
  misses = suspects.map(link => miss(link, kept) else panic("it was cut off"))
  is_joined = suspects.map(link => are_joined(kept, link.first, suspect.first))
  var smallest = F64.infinity()
  for group in 0..2.pow(count) {
    if direction(suspect, group) != 1.0 { continue }

    var lead = kept.filter(link => direction(link, group) != 0.0).sum(link => {
      min(1.0, (shift.picoseconds / (5.0 * link.uncertainty)).powi(2))
    })

    for at, other in misses {
      if not is_joined[at] { continue }
      sign = direction(suspects[at], group)
      gap = (sign * other.picoseconds - shift.picoseconds).abs()
      if sign != 0.0 and gap < 5.0 * other.deviation.hypot(shift.deviation) - 1e-6 { lead -= 1.0 }
    }

    smallest = min(smallest, lead)
  }

  smallest
}

// A group has a bit for each antenna. This is 1 if it has just the link's first end, and -1 if it
// has just the second.
fn direction(link: Link, group: Int) -> F64 {
  F64(((group >> link.first) & 1) - ((group >> link.second) & 1))
}

// ## The blame

// What the sum of squares rises by if a blamed link is swapped for one of the accepted ones.
// Returns none if the others would still contradict it, or come within 0.1% of that.
pub fn rise(rival: Link, blamed: Link, accepted: [Link]) -> F64? {
  if not are_joined(accepted, blamed.first, blamed.second) { return none }
  others = accepted.filter(link => link != rival)
  if miss(blamed, others) is some(off) and off.picoseconds.abs() > 4.995 * off.deviation {
    return none
  }

  squares(others + [blamed]) - squares(accepted)
}

// Within 0.1% of either limit, it needn't be so.
pub fn could_take_blame(rival: Link, blamed: Link, accepted: [Link]) -> Bool {
  rise(rival, blamed, accepted) is some(by) and by < 8.991
}

// ## The replies

pub data Judged { link: Link, verdict: Verdict }

pub fn scaled(judged: [Judged], factor: F64) -> List<Judged> {
  judged.map(one => {
    Judged { ..one, link: Link { ..one.link, uncertainty: factor * one.link.uncertainty } }
  })
}

// A fitted time may be `slack` picoseconds from the model's, since the program rounds it. A delay
// is a whole number of steps, and less than one step from such a time. Steps are in picoseconds.
pub type Word =
  | exactly(Text)
  | one_of(List<Text>)
  | about(picoseconds: F64, slack: F64)
  | in_steps(picoseconds: F64, slack: F64, step: Int)

pub type Line = List<Word>

// Beyond the program's rounding, the model's own floats may be a hundredth of a picosecond out.
fn slack_for(roundings: Int) -> F64 { 0.5 * F64(roundings) + 0.01 }

fn rounded(picoseconds: F64) -> Word { :about(picoseconds, slack_for(1)) }

pub fn words(text: Str) -> Line { text.words().map(word => Word.exactly(word)) }

fn fitted_links(judged: [Judged]) -> List<Link> {
  judged.filter_map(one => match one.verdict {
    :accepted => some(one.link)
    :disputed(by) => Link {
      ..one.link,
      uncertainty: (one.link.uncertainty.powi(2) + by * by).sqrt(),
    }
    :faulty => none
  })
}

// Returns each support that would be right. Within 0.1% of the tenfold limit, or a millionth of the
// limits on what disputed links may add, either side's will do.
fn supports(judged: [Judged], antenna: Size, reference: Size) -> List<Text> {
  accepted = judged.filter(one => one.verdict is :accepted).map(one => one.link)
  if antenna == reference { return ["reference"] }
  with_all = least_squares(accepted, reference)[antenna] else return ["disputed"]

  var growth = 1.0
  for lost in accepted {
    without = least_squares(accepted.filter(link => link != lost), reference)[antenna]
      else return ["unchecked"]
    growth = max(growth, (without.variance / with_all.variance).sqrt())
  }

  // It's over 1 if the disputed links move the delay too far, or make it seem too precise.
  given = least_squares(fitted_links(judged), reference)[antenna] else panic("it was cut off")
  sway = max((given.offset - with_all.offset).abs(), with_all.variance.sqrt() / 2.0)
    / given.variance.sqrt()

  if growth > 10.01 or sway > 1.0 + 1e-6 { return ["unchecked"] }
  if growth < 9.99 and sway < 1.0 - 1e-6 { return checked_or_noisy(accepted) }
  checked_or_noisy(accepted) + ["unchecked"]
}

fn residual(link: Link, judged: [Judged]) -> F64 {
  fitted = least_squares(fitted_links(judged), link.second)[link.first] else panic("it was cut off")
  F64(link.delay) - fitted.offset
}

fn worst_dispute(judged: [Judged], reference: Size) -> F64 {
  measured = judged.map(one => one.link)
  judged
      .filter(
        one => one.verdict is :disputed(_) and are_joined(measured, one.link.first, reference)
      )
      .map(one => residual(one.link, judged).abs())
      .max()
    else panic("a disputed correction has a disputed link")
}

fn first_word(support: Str) -> Text {
  if support is "reference" | "checked" { "OK" } else { "WARN" }
}

pub fn correction(judged: [Judged], antenna: Size, reference: Size, step: Int = 1) -> Line {
  if not are_joined(judged.map(one => one.link), antenna, reference) {
    return words("NONE {name(reference)}")
  }

  fitted = least_squares(fitted_links(judged), reference)[antenna] else panic("it was cut off")
  backings = supports(judged, antenna, reference)
  first_words = backings.map(one => first_word(one))

  // The antenna's offset and the reference's are each rounded.
  delay = Word.in_steps(-fitted.offset, slack_for(2), step)
  least = if backings == ["disputed"] { worst_dispute(judged, reference) } else { 0.0 }
  uncertainty = rounded(max(fitted.variance.sqrt(), least))
  [:one_of(first_words), delay, uncertainty, :exactly(name(reference)), :one_of(backings)]
}

pub fn antennas(judged: [Judged], reference: Size, step: Int = 1) -> List<Line> {
  var lines = List<Line>()
  for antenna in 0..count {
    if antenna == reference or judged.any(one => [one.link.first, one.link.second].has(antenna)) {
      lines.push(words(name(antenna)) + correction(judged, antenna, reference, step))
    }
  }

  [words("OK {lines.size}")] + lines
}

// Each link has to have its lower antenna first, and its uncertainty as reported.
pub fn links(judged: [Judged], factor: F64) -> List<Line> {
  lines = judged.sorted_by(one => (one.link.first, one.link.second)).map(one => {
    Link { first, second, delay, uncertainty } = one.link
    verdict = match one.verdict {
      :accepted => "accepted"
      :disputed(_) => "disputed"
      :faulty => "faulty"
    }

    words("{name(first)} {name(second)} {nanoseconds(F64(delay))} {nanoseconds(uncertainty)}")
      + [rounded(residual(one.link, scaled(judged, factor)))]
      + words(verdict)
  })

  [words("OK {lines.size}")] + lines
}

// Each link has to have its uncertainty as reported.
pub fn quality(judged: [Judged], scale: Scale, factor: F64) -> List<Line> {
  var lines = List<Line>()
  for antenna in 0..count {
    own = judged.filter(one => [one.link.first, one.link.second].has(antenna))
    disputed = own.count(one => one.verdict is :disputed(_))
    faulty = own.count(one => one.verdict is :faulty)
    if not own.is_empty() {
      lines.push(words("{name(antenna)} {own.size - disputed - faulty} {disputed} {faulty}"))
    }
  }

  accepted = scaled(judged, factor).filter(one => one.verdict is :accepted).map(one => one.link)
  figure: Word = match misfit(accepted) {
    some(found) => :one_of([(found - 1e-6).abs().to_fixed(2), (found + 1e-6).to_fixed(2)])
    none => :exactly("-")
  }

  mode = if scale is :auto { "auto" } else { "fixed" }
  [words("OK {lines.size} {mode} {factor.to_fixed(1)} {loops(accepted)}") + [figure]] + lines
}

pub fn nanoseconds(picoseconds: F64) -> Text { (picoseconds / 1_000.0).to_fixed(3) }

pub fn says(reply: Str, expected: [Line]) -> Bool {
  lines = reply.lines().map(line => line.split(' ').list())
  lines.map(line => line.size) == expected.map(line => line.size) and every row, line in lines {
    every at, word in line { expected[row][at].fits(word) }
  }
}

fn Word.fits(self, given: Str) -> Bool {
  match self {
    :exactly(word) => given == word
    :one_of(choices) => choices.has(given)
    :about(picoseconds, slack) =>
      given.to_float() is some(time) and (1_000.0 * time - picoseconds).abs() <= slack
    :in_steps(picoseconds, slack, step) => {
      time = given.to_float() else return false
      steps = (1_000.0 * time / F64(step)).round()
      time == steps * F64(step) / 1_000.0
        and (1_000.0 * time - picoseconds).abs() <= slack + F64(step - 1)
    }
  }
}

test "the model fits a triangle as it's done by hand" {
  triangle = [samples.link(0, 1, 100), samples.link(1, 2, 200), samples.link(0, 2, 240, 20)]
  reply = antennas(triangle.map(link => Judged { link, verdict: :accepted }), 2)
  right = "OK 3\na OK -0.280 0.012 c checked\nb OK -0.190 0.009 c checked\nc OK 0 0 c reference"
  expect says(right, reply)
  for (old_word, new_word) in [("-0.280", "-0.282"), ("0.009", "0.010"), (" reference", "")] {
    expect not says(right.replace(old_word, new_word), reply)
  }
}

test "the model takes either neighbouring step, and no other delay" {
  line =
    correction([Judged { link: samples.link(0, 1, -10_100, 100), verdict: :accepted }], 1, 0, 500)
  for delay in "-9.500 -10.000 -10.001 -10.100 -10.500 -11.000".words() {
    expect says("WARN {delay} 0.100 a unchecked", [line]) == (delay is "-10.000" | "-10.500")
  }
}
