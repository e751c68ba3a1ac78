// The second round of blame. A dispute leaves fewer accepted links against the faulty ones, so
// those are tried again, until no verdict changes.
import ../network { Link }
import ../verdicts { Verdict }
import ./blame { Blame }
import ./vote { Suspect }

// Each faulty link has been tried against the links that end up accepted, and not just against
// those that were at the time.
pub spec fn blame_is_settled(count: Size, links: [Link], verdicts: [Verdict]) -> Bool {
  every at, link in links {
    if verdicts.get(at) is some(:faulty) {
      blame_among_accepted(count, links, verdicts) returns _
        and stays_at_fault(link, blame_among_accepted(count, links, verdicts)) returns _
        and stays_at_fault(link, blame_among_accepted(count, links, verdicts))
    }
  }
}

// Disputes each faulty link that's no longer clearly at fault, along with its rivals.
pub fn share_the_blame(
  count: Size,
  links: [Link],
  suspects: [Suspect],
  take verdicts: List<Verdict>,
) -> List<Verdict> {
  proved require every at, link in links {
    if verdicts.get(at) is some(:faulty) {
      any one in suspects { one.at == at and identical(one.link, link) }
    }
  }

  claim only_adds_disputes(old verdicts, result)
  claim blame_is_settled(count, links, result)

  while verdicts.has(:faulty) {
    accepted = blame_among_accepted(count, links, verdicts)
    doubted =
      suspects.filter(one => verdicts[one.at] is :faulty and not stays_at_fault(one.link, accepted))
    if doubted.is_empty() { break }

    for one in doubted {
      for at in accepted.rivals(one.link) + [one.at] {
        verdicts[at] = verdicts[at].with_dispute(one.miss.abs())
      }
    }
  }

  verdicts
}

spec fn only_adds_disputes(before: [Verdict], after: [Verdict]) -> Bool {
  after.size == before.size
    and every at, verdict in after { verdict is :disputed(_) or identical(verdict, before[at]) }
}

fn blame_among_accepted(count: Size, links: [Link], verdicts: [Verdict]) -> Blame {
  Blame(count, links, verdicts.map(verdict => verdict is not :accepted))
}

// If it takes disputed links to join its ends, no accepted one has a bearing on it.
fn stays_at_fault(link: Link, accepted: Blame) -> Bool {
  not accepted.fitted.joins(link.first, link.second)
    or (accepted.fitted.contradicts(link) and accepted.rivals(link).is_empty())
}
