// Chooses the links for a fit, by their verdicts.
import ./network { Link }
import ./verdicts { Verdict }

// The items that stand beside an `:accepted`.
pub spec fn accepted_among<T: Exact>(items: [T], verdicts: [Verdict]) -> [T] {
  range_list(0, items.size).filter(at => verdicts.get(at) is some(:accepted)).map(at => items[at])
}

pub fn accepted_links(links: [Link], verdicts: [Verdict]) -> List<Link> {
  claim identical(result, accepted_among(links, verdicts))

  var accepted = List<Link>()
  for at, link in links {
    if verdicts[at] is :accepted { accepted.push(link) }
  }

  accepted
}

// A disputed link still places the antennas that depend on it, but can't bend the sound part of the
// array.
pub fn links_to_fit(links: [Link], verdicts: [Verdict]) -> List<Link> {
  // The fit takes in each link that isn't faulty, and nothing of one that is.
  claim result.size == range_list(0, links.size).count(at => verdicts.get(at) is not some(:faulty))
  claim every fitted in result {
    any at, link in links {
      verdicts.get(at) is some(verdict) and counts_as(link, verdict, fitted)
    }
  }

  claim every at, link in links {
    verdicts.get(at) is some(verdict)
      and (verdict is :faulty or any fitted in result { counts_as(link, verdict, fitted) })
  }

  var weakened = List<Link>()
  for at, link in links {
    if verdicts[at] is :disputed(miss) {
      weakened.push(Link { ..link, uncertainty: link.uncertainty.hypot(miss) })
    }
  }

  accepted_links(links, verdicts) + weakened
}

spec fn counts_as(link: Link, verdict: Verdict, fitted: Link) -> Bool {
  match verdict {
    :accepted => identical(fitted, link)
    :disputed(miss) => identical(fitted, Link { ..link, uncertainty: link.uncertainty.hypot(miss) })
    :faulty => false
  }
}
