// Tries each suspect against the kept links, to decide whether it's clearly at fault.
import ../fit { Fit }
import ../network { Link }
import ../verdicts { Verdict }
import ./blame { Blame }
import ./poll
import ./recount
import ./vote { Kept, Suspect, Voters }

// `blame` has the fit of the kept links.
pub data Trial { voters: Voters, blame: Blame }

pub fn Trial.new(count: Size, links: [Link], is_suspect: [Bool]) -> Trial {
  claim identical(result.blame.fitted, Fit.without(count, links, is_suspect))
  claim every one in result.voters.suspects {
    one.at < links.size and is_suspect.get(one.at) == true and identical(one.link, links[one.at])
  }

  claim every at in 0..links.size {
    is_suspect.get(at) == false or any one in result.voters.suspects { one.at == at }
  }

  blame = Blame(count, links, is_suspect)
  var kept = List<Kept>(), suspects = List<Suspect>()
  for at, link in links {
    if is_suspect[at] {
      variance = link.variance() + blame.fitted.variance(link.first, link.second)
      suspects.push(Suspect { at, link, miss: blame.fitted.residual(link), variance })
    } else {
      kept.push(Kept { at, link })
    }
  }

  Trial { voters: Voters { count, kept, suspects }, blame }
}

// Returns a verdict for each link. `effort` limits the recount.
pub fn Trial.verdicts(self, links: [Link], effort: Int) -> List<Verdict> {
  claim result.size == links.size and are_tried(@voters.suspects, @blame.fitted, result)

  is_erratic = @erratic_antennas()
  tied_in_recount = recount.tied_links(@voters, links, @accused(is_erratic), effort)
  var verdicts = List.filled(links.size, Verdict.accepted)
  for suspect in @voters.suspects {
    in_doubt = @links_in_doubt(suspect, is_erratic, tied_in_recount)
    miss = suspect.miss.abs()
    is_clear = in_doubt.is_empty() and @blame.fitted.contradicts(suspect.link)
    verdicts[suspect.at] = if is_clear { :faulty } else { :disputed(miss) }
    for at in in_doubt { verdicts[at] = verdicts[at].with_dispute(miss) }
  }

  verdicts
}

// None of these suspects is accepted, and a link is faulty only if it's one that's contradicted.
spec fn are_tried(suspects: [Suspect], kept: Fit, verdicts: [Verdict]) -> Bool {
  (every one in suspects { verdicts.get(one.at) is not some(:accepted) })
    and every at, verdict in verdicts {
      if verdict is :faulty {
        any one in suspects { one.at == at and is_contradicted(one.link, kept) }
      }
    }
}

pub spec fn is_contradicted(link: Link, others: Fit) -> Bool {
  others.contradicts(link) returns _ and others.contradicts(link)
}

// Returns the positions of the kept links that could be wrong in a suspect's place.
fn Trial.links_in_doubt(
  self,
  suspect: Suspect,
  is_erratic: [Bool],
  tied_in_recount: Map<Size, List<Size>>,
) -> List<Size> {
  // All of an erratic antenna's links are in doubt, with no need for a poll.
  erratic_ends = [suspect.link.first, suspect.link.second].filter(end => is_erratic[end])
  var in_doubt = if erratic_ends.is_empty() {
    poll.tied_links(@voters, @blame.fitted, suspect)
  } else {
    @kept_at(erratic_ends)
  }

  // The recount covers the boundaries that the poll doesn't, for the suspects that it had time for.
  if tied_in_recount.get(suspect.at) is some(tied) { in_doubt.extend(tied) }

  // A vote counts links, and doesn't weigh their readings. So whichever way it went, one link may
  // still be as good an explanation.
  in_doubt.append(@blame.rivals(suspect.link))
  in_doubt
}

// Returns whether most of each antenna's links are suspects. The rest may then agree only by
// chance, as they do when a dead receiver reports noise.
fn Trial.erratic_antennas(self) -> List<Bool> {
  List.filled_by(@voters.count, antenna => {
    @voters.suspects.count(one => one.link.ends_at(antenna))
      > @voters.kept.count(one => one.link.ends_at(antenna))
  })
}

fn Trial.kept_at(self, antennas: [Size]) -> List<Size> {
  @voters.kept.filter(one => antennas.any(antenna => one.link.ends_at(antenna))).map(one => one.at)
}

// A suspect between two erratic antennas is taken for noise, and gets no recount.
fn Trial.accused(self, is_erratic: [Bool]) -> List<Suspect> {
  @voters.suspects.filter(one => not is_erratic[one.link.first] or not is_erratic[one.link.second])
}
