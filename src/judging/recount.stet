// Takes the vote that verdicts.stet describes for every group of antennas that could shift.
//
// There are too many groups to try. But a chain of kept links between a suspect's ends leaves every
// group that the suspect does. So each suspect's vote is answered along such chains, and no vote is
// spent twice. If chains with votes to spare still join a suspect's ends, it loses for every group.
// A poor choice of chains can put a link in dispute, but can't get one set aside.
import ../fit { tolerance }
import ../network { Link }

// Votes can be fractions, so anything closer than this is a tie.
pub const min_lead = 0.5

// A vote that no chain answers might count for any group, so it adds to the lead that's needed. A
// dead receiver can leave hundreds, and without a limit those would put sound antennas in dispute.
const max_unanswered = 16.0

// Smaller fractions than this aren't worth a search.
const least_vote = 0.001

// `at` is a link's position in the list that's being judged.
pub data Kept { at: Size, link: Link }

// `miss` is its residual in the fit of the kept links, and `variance` is that residual's.
pub data Suspect { at: Size, link: Link, miss: F64, variance: F64 }

// Against a shift. A link that's too coarse to rule it out has only part of a vote.
pub fn Kept.vote(self, shift: F64) -> F64 {
  min(1.0, (shift / (tolerance * @link.uncertainty)).powi(2))
}

// Returns, by position, the kept links that could be wrong in the place of each of the accused. All
// of `suspects` vote. It begins with the largest misses, and stops once it has looked at `effort`
// links. One that's outvoted, or wasn't reached, has no entry.
pub fn rivals(
  count: Size,
  kept: [Kept],
  suspects: [Suspect],
  accused: [Suspect],
  effort: Int,
) -> Map<Size, List<Size>> {
  var recount = Recount(count, kept, effort), found = Map<Size, List<Size>>()
  for _, band in accused.sorted_by(one => -one.band()).group_by(one => one.band()) {
    in_band = Set.of(band.map(one => one.at))
    for story in stories(suspects.filter(one => band.any(other => one.agrees_with(other)))) {
      undecided = recount.hold(story, in_band) catch OutOfEffort(_) { return found }
      for at, links in undecided { found[at] = links }
    }
  }

  found
}

// To save time, misses that are within about a fifth of each other share a vote, on the smallest of
// them. That one has the fewest votes against it.
fn Suspect.band(self) -> Int {
  (4.0 * (1.0 + @miss.abs()).log2()).floor().to_int() else panic("a miss is finite")
}

// Whether one shift could clear both. Each one's sign only says which of its ends would move.
fn Suspect.agrees_with(self, other: Suspect) -> Bool {
  (@miss.abs() - other.miss.abs()).abs() <= tolerance * (@variance + other.variance).sqrt()
}

// Divides the suspects so that any two that agree stay together.
fn stories(take waiting: List<Suspect>) -> List<List<Suspect>> {
  var found = List<List<Suspect>>()
  while waiting.pop() is some(first) {
    var story = List<Suspect>(), joining: List<Suspect> = [first]
    while joining.pop() is some(one) {
      joining.append(waiting.filter(other => one.agrees_with(other)))
      waiting.retain(other => not one.agrees_with(other))
      story.push(one)
    }

    found.push(story.sorted_by(one => one.at))
  }

  found
}

// One direction of a link. It counts for the groups that have `from` and not `to`.
data Crossing { from: Size, to: Size }

// The group is taken to be the side that shifts later.
fn Suspect.crossing(self) -> Crossing {
  (from, to) = if @miss > 0.0 { (@link.first, @link.second) } else { (@link.second, @link.first) }
  Crossing { from, to }
}

// `votes[from][to]` is what a kept link has yet to spend in that direction.
type Recount { kept: [Kept], neighbors: List<List<Size>>, votes: List<List<F64>>, effort_left: Int }

fn Recount.new(count: Size, kept: [Kept], effort: Int) -> Recount {
  var neighbors = List.filled(count, List<Size>())
  for one in kept {
    neighbors[one.link.first].push(one.link.second)
    neighbors[one.link.second].push(one.link.first)
  }

  Recount {
    kept,
    neighbors,
    votes: List.filled(count, List.filled(count, 0.0)),
    effort_left: effort,
  }
}

type OutOfEffort {}

fn Recount.look_at(edit self, link_count: Int) {
  @effort_left -= link_count
  if @effort_left < 0 { fail OutOfEffort {} }
}

// Returns the rivals of each of the story's accused that isn't outvoted.
fn Recount.hold(edit self, story: [Suspect], accused: Set<Size>) -> Map<Size, List<Size>> {
  shift = story.filter(one => accused.has(one.at)).map(one => one.miss.abs()).min()
    else panic("each story has one of the accused")
  @look_at(@kept.size)
  for one in @kept {
    vote = one.vote(shift)
    @votes[one.link.first][one.link.second] = vote
    @votes[one.link.second][one.link.first] = vote
  }

  var standing = story.map(one => (one, @answer(one.crossing(), 1.0)))
  lead = min_lead + min(max_unanswered, standing.sum(((_, answer)) => answer.shortfall))

  // A suspect that has lost needs no answer any more, which frees votes against the rest.
  loop {
    before = standing.size
    for (one, answer) in replace(edit standing, []) {
      has_lost = @bottleneck(one.crossing(), lead) is none
      if has_lost { @refund(answer) } else { standing.push((one, answer)) }
    }

    if standing.size == before { break }
  }

  standing.retain(((one, _)) => accused.has(one.at))
  Map.of(standing, ((one, answer)) => (one.at, @rivals_of(one, answer, lead)))
}

// Returns the links that leave a group which may tie, anywhere along a suspect's answer.
fn Recount.rivals_of(edit self, suspect: Suspect, answer: Answer, lead: F64) -> List<Size> {
  var groups = List<Group>()
  along = answer.spent.map(((step, _)) => (step, min_lead))
  for (crossing, wanted) in along + [(suspect.crossing(), lead)] {
    if @bottleneck(crossing, wanted) is some(group) { groups.push_unique(group) }
  }

  @look_at(groups.size * @kept.size)
  @kept
    .filter(one => groups.any(group => group[one.link.first] != group[one.link.second]))
    .map(one => one.at)
}

// Whether each antenna is a member.
type Group = List<Bool>

// Returns a group that this crossing leaves, if there's one with under `wanted` votes to spare.
fn Recount.bottleneck(edit self, crossing: Crossing, wanted: F64) -> Group? {
  answer = @answer(crossing, wanted)
  @refund(answer)
  answer.stopped_at
}

// The votes that each link gave. If they fell short, `stopped_at` is a group that had no more.
data Answer { spent: List<(Crossing, F64)> = [], shortfall: F64, stopped_at: Group? = none }

// Spends up to `wanted` votes along chains between a crossing's ends, the shortest first.
fn Recount.answer(edit self, crossing: Crossing, wanted: F64) -> Answer {
  Crossing { from, to } = crossing
  var answer = Answer { shortfall: wanted }

  // Chains of two links need no search. So as not to use any link up needlessly, each pair starts
  // at its own place, and takes only half a vote from each.
  @look_at(2 * @votes.size)
  for turn in 0..@votes.size {
    via = (from + to + turn) % @votes.size
    @spend([Crossing { from, to: via }, Crossing { from: via, to }], 0.5, edit answer)
    if answer.shortfall == 0.0 { return answer }
  }

  while answer.shortfall > 0.0 and answer.stopped_at is none {
    match @shortest_chain(crossing) {
      :found(chain) => @spend(chain, 1.0, edit answer)
      :stopped_at(group) => answer.stopped_at = group
    }
  }

  answer
}

fn Recount.spend(edit self, chain: [Crossing], most: F64, edit answer: Answer) {
  var votes = min(most, answer.shortfall)
  for step in chain {
    if not @has_votes(step.from, step.to) { return }
    votes = min(votes, @votes[step.from][step.to])
  }

  answer.shortfall -= votes
  for step in chain {
    @votes[step.from][step.to] -= votes
    answer.spent.push((step, votes))
  }
}

fn Recount.refund(edit self, answer: Answer) {
  for (step, votes) in answer.spent { @votes[step.from][step.to] += votes }
}

fn Recount.has_votes(self, from: Size, to: Size) -> Bool { @votes[from][to] >= least_vote }

type Search = found(List<Crossing>) | stopped_at(Group)

// A breadth-first search of the links that have votes left.
fn Recount.shortest_chain(edit self, between: Crossing) -> Search {
  var is_reached = List.filled(@votes.size, false), came_from = List.filled(@votes.size, Size(0))
  var queue = Deque<Size>()
  is_reached[between.from] = true
  queue.push_back(between.from)
  while not is_reached[between.to] {
    antenna = queue.pop_front() else return :stopped_at(is_reached)
    @look_at(@neighbors[antenna].size)
    for next in @neighbors[antenna] {
      if is_reached[next] or not @has_votes(antenna, next) { continue }
      is_reached[next] = true
      came_from[next] = antenna
      queue.push_back(next)
    }
  }

  var chain = List<Crossing>(), to = between.to
  while to != between.from {
    chain.push(Crossing { from: came_from[to], to })
    to = came_from[to]
  }

  :found(chain)
}
