// Decides which suspects are clearly at fault.
//
// A quick poll tries the likeliest boundaries for each suspect. The recount then covers all
// the others, for as many suspects as it has time for.
//
// The vote counts links, and doesn't weigh their readings. So whichever way it goes, a suspect is
// also disputed along with any one link that could as well take the blame.
import ./judging/blame { Blame }
import ./fit { Fit, tolerance }
import ./network { Link }
import ./judging/poll
import ./judging/recount
import ./judging/screening
import ./judging/vote { Kept, Suspect, Voters }

// A disputed link is on a loop that fails by `miss` picoseconds, with no telling where.
pub type Verdict = accepted | disputed(miss: F64) | faulty

// How many links the recount of one joined group may look at, which takes a few seconds.
const max_effort = 1_000_000_000

// A link is set aside only if a fit of other links contradicts it. That fit takes in every accepted
// link, and no faulty one.
pub spec fn have_grounds(count: Size, links: [Link], verdicts: [Verdict]) -> Bool {
  is_suspect = screening.find_suspects(count, links)
  others = Fit.without(count, links, is_suspect)
  verdicts.size == links.size and every at, verdict in verdicts {
    match verdict {
      :accepted => is_suspect.get(at) == false
      :disputed(_) => true
      :faulty => is_suspect.get(at) == true and is_contradicted(links[at], others)
    }
  }
}

spec fn is_contradicted(link: Link, others: Fit) -> Bool {
  others.contradicts(link) returns _ and others.contradicts(link)
}

// Each faulty link has been tried against the links that end up accepted, and not just against
// those that were at the time.
pub spec fn blame_is_settled(count: Size, links: [Link], verdicts: [Verdict]) -> Bool {
  every at, link in links {
    if verdicts.get(at) is some(:faulty) {
      blame_among_accepted(count, links, verdicts) returns _
        and stays_at_fault(link, blame_among_accepted(count, links, verdicts)) returns _
        and stays_at_fault(link, blame_among_accepted(count, links, verdicts))
    }
  }
}

// Returns a verdict for each link.
pub fn judge(count: Size, links: [Link], effort: Int = max_effort) -> List<Verdict> {
  claim have_grounds(count, links, result) and blame_is_settled(count, links, result)

  trial = Trial(count, links)
  is_erratic = trial.erratic_antennas()
  recounted = recount.tied_links(trial.voters, links, trial.accused(is_erratic), effort)
  var verdicts = List.filled(links.size, Verdict.accepted)
  spec is_suspect = screening.find_suspects(count, links)
  for done, suspect in trial.voters.suspects {
    // Only the suspects so far are faulty, and none of them is accepted.
    invariant verdicts.size == links.size
      and (every one in trial.voters.suspects[..done] { verdicts[one.at] is not :accepted })
      and every at, verdict in verdicts {
        if verdict is :faulty {
          is_suspect.get(at) == true and is_contradicted(links[at], trial.blame.fitted)
        }
      }

    erratic_ends = [suspect.link.first, suspect.link.second].filter(end => is_erratic[end])
    polled = if erratic_ends.is_empty() {
      poll.tied_links(trial.voters, trial.blame.fitted, suspect)
    } else {
      trial.kept_at(erratic_ends)
    }

    rivals = polled + (recounted.get(suspect.at) else []) + trial.blame.rivals(suspect.link)
    miss = suspect.miss.abs()
    is_clear = rivals.is_empty() and trial.blame.fitted.contradicts(suspect.link)
    verdicts[suspect.at] = if is_clear { :faulty } else { :disputed(miss) }
    for at in rivals { verdicts[at] = verdicts[at].with_dispute(miss) }
  }

  share_the_blame(count, links, trial.voters.suspects, verdicts)
}

// A dispute leaves fewer accepted links against the other faulty ones, so those are tried again.
fn share_the_blame(
  count: Size,
  links: [Link],
  suspects: [Suspect],
  take verdicts: List<Verdict>,
) -> List<Verdict> {
  proved require every at, link in links {
    if verdicts.get(at) is some(:faulty) {
      any one in suspects { one.at == at and identical(one.link, link) }
    }
  }

  claim only_adds_disputes(old verdicts, result)
  claim blame_is_settled(count, links, result)

  while verdicts.has(:faulty) {
    accepted = blame_among_accepted(count, links, verdicts)
    doubted =
      suspects.filter(one => verdicts[one.at] is :faulty and not stays_at_fault(one.link, accepted))
    if doubted.is_empty() { break }

    for one in doubted {
      for at in accepted.rivals(one.link) + [one.at] {
        verdicts[at] = verdicts[at].with_dispute(one.miss.abs())
      }
    }
  }

  verdicts
}

spec fn only_adds_disputes(before: [Verdict], after: [Verdict]) -> Bool {
  after.size == before.size
    and every at, verdict in after { verdict is :disputed(_) or identical(verdict, before[at]) }
}

fn blame_among_accepted(count: Size, links: [Link], verdicts: [Verdict]) -> Blame {
  Blame(count, links, verdicts.map(verdict => verdict is not :accepted))
}

// If it takes disputed links to join its ends, no accepted one has a bearing on it.
fn stays_at_fault(link: Link, accepted: Blame) -> Bool {
  not accepted.fitted.joins(link.first, link.second)
    or (accepted.fitted.contradicts(link) and accepted.rivals(link).is_empty())
}

// The smallest miss is kept, so that one wild link can't take all the weight from its rivals.
fn Verdict.with_dispute(self, miss: F64) -> Verdict {
  :disputed(if self is :disputed(earlier) { min(earlier, miss) } else { miss })
}

type Trial { voters: Voters, blame: Blame }

fn Trial.new(count: Size, links: [Link]) -> Trial {
  spec suspected = screening.find_suspects(count, links)

  claim identical(result.blame.fitted, Fit.without(count, links, suspected))
  claim every one in result.voters.suspects {
    one.at < links.size and suspected.get(one.at) == true and identical(one.link, links[one.at])
  }

  claim every at in 0..links.size {
    suspected.get(at) == false or any one in result.voters.suspects { one.at == at }
  }

  is_suspect = screening.find_suspects(count, links)
  blame = Blame(count, links, is_suspect)
  var kept = List<Kept>(), suspects = List<Suspect>()
  for at, link in links {
    if is_suspect[at] {
      variance = link.variance() + blame.fitted.variance(link.first, link.second)
      suspects.push(Suspect { at, link, miss: blame.fitted.residual(link), variance })
    } else {
      kept.push(Kept { at, link })
    }
  }

  Trial { voters: Voters { count, kept, suspects }, blame }
}

// Returns whether most of each antenna's links are suspects. The rest may then agree only by
// chance, as they do when a dead receiver reports noise.
fn Trial.erratic_antennas(self) -> List<Bool> {
  List.filled_by(@voters.count, antenna => {
    @voters.suspects.count(one => one.link.ends_at(antenna))
      > @voters.kept.count(one => one.link.ends_at(antenna))
  })
}

fn Trial.kept_at(self, antennas: [Size]) -> List<Size> {
  @voters.kept.filter(one => antennas.any(antenna => one.link.ends_at(antenna))).map(one => one.at)
}

// A suspect between two erratic antennas is taken for noise, and gets no recount.
fn Trial.accused(self, is_erratic: [Bool]) -> List<Suspect> {
  @voters.suspects.filter(one => not is_erratic[one.link.first] or not is_erratic[one.link.second])
}
