// Gives each link its verdict, in three stages. Each has its module in judging/.
//
// 1. The screening finds suspects, without which every loop adds up. The other links are kept.
// 2. The trial calls a suspect faulty if the kept links contradict it and outvote it, and none of
//    them could as well take the blame. Otherwise it's disputed, along with those in doubt.
// 3. The retrial tries the blame again, with just the links that are still accepted. It can only
//    add disputes.
import ./fit { Fit }
import ./judging/retrial { blame_is_settled }
import ./judging/screening
import ./judging/trial { Trial, is_contradicted }
import ./network { Link }
import ./verdicts { Verdict }

// How many links the recount of one joined group may look at, which takes a few seconds.
const max_effort = 1_000_000_000

// A link is set aside only if a fit of other links contradicts it. That fit takes in every accepted
// link, and no faulty one.
pub spec fn have_grounds(count: Size, links: [Link], verdicts: [Verdict]) -> Bool {
  is_suspect = screening.find_suspects(count, links)
  others = Fit.without(count, links, is_suspect)
  verdicts.size == links.size and every at, verdict in verdicts {
    match verdict {
      :accepted => is_suspect.get(at) == false
      :disputed(_) => true
      :faulty => is_suspect.get(at) == true and is_contradicted(links[at], others)
    }
  }
}

// Returns a verdict for each link.
pub fn judge(count: Size, links: [Link], effort: Int = max_effort) -> List<Verdict> {
  claim have_grounds(count, links, result) and blame_is_settled(count, links, result)

  is_suspect = screening.find_suspects(count, links)
  trial = Trial(count, links, is_suspect)
  verdicts = trial.verdicts(links, effort)
  retrial.share_the_blame(count, links, trial.voters.suspects, verdicts)
}
