// Takes the vote that vote.stet describes for every group of antennas that could shift.
//
// There are too many groups to try. But a chain of kept links between a suspect's ends leaves every
// group that the suspect does. So each suspect's vote is answered along such chains, and no vote is
// spent twice. If chains with votes to spare still join a suspect's ends, it loses for every group.
// A poor choice of chains can put a link in dispute, but can't get one set aside.
import ../fit { tolerance }
import ../network { Link }
import ./subnetworks { Subnetwork }
import ./vote { Kept, Suspect, Voters, min_lead }

// A vote that no chain answers might count for any group, so it adds to the lead that's needed. A
// dead receiver can leave hundreds, and without a limit those would put sound antennas in dispute.
const max_unanswered = 16.0

// Smaller fractions than this aren't worth a search.
const least_vote = 0.001

// Returns the kept links that are tied with each of the accused, all by their positions in `links`.
// One that's outvoted, or wasn't reached, has no entry. Each joined group has its own recount,
// which may look at `effort` links.
pub fn tied_links(
  voters: Voters,
  links: [Link],
  accused: [Suspect],
  effort: Int,
) -> Map<Size, List<Size>> {
  var found = Map<Size, List<Size>>()
  for joined in subnetworks.joined_groups(voters.count, links) {
    kept = voters.kept.filter_map(one => some(Kept { ..one, link: try joined.links.get(one.at) }))
    local = Voters { count: joined.count, kept, suspects: within(joined, voters.suspects) }
    tied = recount_joined(local, within(joined, accused), effort)
    for at, positions in take tied { found[at] = positions }
  }

  found
}

fn within(joined: Subnetwork, suspects: [Suspect]) -> List<Suspect> {
  suspects.filter_map(one => some(Suspect { ..one, link: try joined.links.get(one.at) }))
}

// All the suspects vote, whether they're accused or not. It begins with the largest misses.
fn recount_joined(voters: Voters, accused: [Suspect], effort: Int) -> Map<Size, List<Size>> {
  var recount = Recount(voters.count, voters.kept, effort), found = Map<Size, List<Size>>()
  for _, band in accused.sorted_by(one => -band_of(one)).group_by(one => band_of(one)) {
    in_band = Set.of(band.map(one => one.at))
    for story in stories(voters.suspects.filter(one => band.any(other => agree(one, other)))) {
      undecided = recount.hold(story, in_band) catch OutOfEffort(_) { return found }
      for at, links in undecided { found[at] = links }
    }
  }

  found
}

// To save time, misses that are within about a fifth of each other share a vote, on the smallest of
// them. That one has the fewest votes against it.
fn band_of(suspect: Suspect) -> Int {
  (4.0 * (1.0 + suspect.miss.abs()).log2()).floor().to_int() else panic("a miss is finite")
}

// Whether one shift could clear both. Each one's sign only says which of its ends would move.
fn agree(one: Suspect, other: Suspect) -> Bool {
  (one.miss.abs() - other.miss.abs()).abs() <= tolerance * (one.variance + other.variance).sqrt()
}

// Divides the suspects so that any two that agree stay together.
fn stories(take waiting: List<Suspect>) -> List<List<Suspect>> {
  var found = List<List<Suspect>>()
  while waiting.pop() is some(first) {
    var story = List<Suspect>(), joining: List<Suspect> = [first]
    while joining.pop() is some(one) {
      joining.append(waiting.filter(other => agree(one, other)))
      waiting.retain(other => not agree(one, other))
      story.push(one)
    }

    found.push(story.sorted_by(one => one.at))
  }

  found
}

// One direction of a link. It counts for the groups that have `from` and not `to`.
data Crossing { from: Size, to: Size }

// The group is taken to be the side that shifts later.
fn crossing_of(suspect: Suspect) -> Crossing {
  (first, second) = (suspect.link.first, suspect.link.second)
  (from, to) = if suspect.miss > 0.0 { (first, second) } else { (second, first) }
  Crossing { from, to }
}

// `votes[from][to]` is what a kept link has yet to spend in that direction.
type Recount { kept: [Kept], neighbors: List<List<Size>>, votes: List<List<F64>>, effort_left: Int }

fn Recount.new(count: Size, kept: [Kept], effort: Int) -> Recount {
  var neighbors = List.filled(count, List<Size>())
  for one in kept {
    neighbors[one.link.first].push(one.link.second)
    neighbors[one.link.second].push(one.link.first)
  }

  Recount {
    kept,
    neighbors,
    votes: List.filled(count, List.filled(count, 0.0)),
    effort_left: effort,
  }
}

type OutOfEffort {}

fn Recount.look_at(edit self, link_count: Int) {
  @effort_left -= link_count
  if @effort_left < 0 { fail OutOfEffort {} }
}

// Returns the links that are tied with each of the story's accused that isn't outvoted.
fn Recount.hold(edit self, story: [Suspect], accused: Set<Size>) -> Map<Size, List<Size>> {
  shift = story.filter(one => accused.has(one.at)).map(one => one.miss.abs()).min()
    else panic("each story has one of the accused")
  @look_at(@kept.size)
  for one in @kept {
    vote = one.vote(shift)
    @votes[one.link.first][one.link.second] = vote
    @votes[one.link.second][one.link.first] = vote
  }

  var standing = story.map(one => (one, @answer(crossing_of(one), 1.0)))
  lead = min_lead + min(max_unanswered, standing.sum(((_, answer)) => answer.shortfall))

  // A suspect that has lost needs no answer any more, which frees votes against the rest.
  loop {
    before = standing.size
    for (one, answer) in replace(edit standing, []) {
      has_lost = @bottleneck(crossing_of(one), lead) is none
      if has_lost { @refund(answer) } else { standing.push((one, answer)) }
    }

    if standing.size == before { break }
  }

  standing.retain(((one, _)) => accused.has(one.at))
  Map.of(standing, ((one, answer)) => (one.at, @tied_with(one, answer, lead)))
}

// Returns the links that leave a group which may tie, anywhere along a suspect's answer.
fn Recount.tied_with(edit self, suspect: Suspect, answer: Answer, lead: F64) -> List<Size> {
  var groups = List<Group>()
  along = answer.spent.map(((hop, _)) => (hop, min_lead))
  for (crossing, wanted) in along + [(crossing_of(suspect), lead)] {
    if @bottleneck(crossing, wanted) is some(group) { groups.push_unique(group) }
  }

  @look_at(groups.size * @kept.size)
  @kept
    .filter(one => groups.any(group => group[one.link.first] != group[one.link.second]))
    .map(one => one.at)
}

// Whether each antenna is a member.
type Group = List<Bool>

// Returns a group that this crossing leaves, if there's one with under `wanted` votes to spare.
fn Recount.bottleneck(edit self, crossing: Crossing, wanted: F64) -> Group? {
  answer = @answer(crossing, wanted)
  @refund(answer)
  answer.stopped_at
}

// The votes that each link gave. If they fell short, `stopped_at` is a group that had no more.
data Answer { spent: List<(Crossing, F64)> = [], shortfall: F64, stopped_at: Group? = none }

// Spends up to `wanted` votes along chains between a crossing's ends, the shortest first.
fn Recount.answer(edit self, crossing: Crossing, wanted: F64) -> Answer {
  Crossing { from, to } = crossing
  var answer = Answer { shortfall: wanted }

  // Chains of two links need no search. So as not to use any link up needlessly, each pair starts
  // at its own place, and takes only half a vote from each.
  @look_at(2 * @votes.size)
  for turn in 0..@votes.size {
    via = (from + to + turn) % @votes.size
    @spend([Crossing { from, to: via }, Crossing { from: via, to }], 0.5, edit answer)
    if answer.shortfall == 0.0 { return answer }
  }

  while answer.shortfall > 0.0 and answer.stopped_at is none {
    match @shortest_chain(crossing) {
      :found(chain) => @spend(chain, 1.0, edit answer)
      :stopped_at(group) => answer.stopped_at = group
    }
  }

  answer
}

fn Recount.spend(edit self, chain: [Crossing], most: F64, edit answer: Answer) {
  var votes = min(most, answer.shortfall)
  for hop in chain {
    if not @has_votes(hop.from, hop.to) { return }
    votes = min(votes, @votes[hop.from][hop.to])
  }

  answer.shortfall -= votes
  for hop in chain {
    @votes[hop.from][hop.to] -= votes
    answer.spent.push((hop, votes))
  }
}

fn Recount.refund(edit self, answer: Answer) {
  for (hop, votes) in answer.spent { @votes[hop.from][hop.to] += votes }
}

fn Recount.has_votes(self, from: Size, to: Size) -> Bool { @votes[from][to] >= least_vote }

type Search = found(List<Crossing>) | stopped_at(Group)

// A breadth-first search of the links that have votes left.
fn Recount.shortest_chain(edit self, between: Crossing) -> Search {
  var is_reached = List.filled(@votes.size, false), came_from = List.filled(@votes.size, Size(0))
  var queue = Deque<Size>()
  is_reached[between.from] = true
  queue.push_back(between.from)
  while not is_reached[between.to] {
    antenna = queue.pop_front() else return :stopped_at(is_reached)
    @look_at(@neighbors[antenna].size)
    for next in @neighbors[antenna] {
      if is_reached[next] or not @has_votes(antenna, next) { continue }
      is_reached[next] = true
      came_from[next] = antenna
      queue.push_back(next)
    }
  }

  var chain = List<Crossing>(), to = between.to
  while to != between.from {
    chain.push(Crossing { from: came_from[to], to })
    to = came_from[to]
  }

  :found(chain)
}
