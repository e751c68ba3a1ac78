// Finds suspects: links without which every loop adds up. The search is greedy, and picks one link
// even where another would do as well, so a suspect isn't yet at fault.
import graph
import ../fit { Fit, tolerance }
import ../network { Link }
import ../triangles { Triangles }
import ./blame { Blame }
import ./subnetworks

// Returns whether each link is a suspect. The other links still join all that were joined.
pub fn find_suspects(count: Size, links: [Link]) -> List<Bool> {
  // No loop leaves its block, and the search that suits one block may not suit another.
  var is_suspect = List.filled(links.size, false)
  for block in subnetworks.blocks(count, links) {
    found = search_block(block.count, block.links.values())
    for index, at in block.links.keys() { is_suspect[at] = found[index] }
  }

  is_suspect
}

fn search_block(count: Size, links: [Link]) -> List<Bool> {
  first = search_from(count, links, List.filled(links.size, false))
  if not first.has(true) { return first }

  // Precise faults can drag the fit so far that it's the good links that look bad. They can't close
  // more triangles that way, so a second search starts from those.
  second = search_from(count, links, outside_the_best_forest(count, links))
  is_better = second.count(flag => flag) < first.count(flag => flag)
  with_better_swaps(count, links, if is_better { second } else { first })
}

// While one fault drags the fit, a good link can be taken for another. It then gets no second
// chance, since the fault that was kept in its place contradicts it.
fn with_better_swaps(count: Size, links: [Link], found: [Bool]) -> List<Bool> {
  var is_suspect = copy found

  // Each swap takes a fit, and even one is rare. Any that are left over become disputes.
  for _ in 0..count {
    (cleared, rival) = best_swap(count, links, is_suspect) else break
    is_suspect.swap(cleared, rival)
  }

  if is_suspect == found { is_suspect } else { search_from(count, links, is_suspect) }
}

// Returns the positions of a suspect and of a link that should be one in its place.
fn best_swap(count: Size, links: [Link], is_suspect: [Bool]) -> (Size, Size)? {
  kept = Blame(count, links, is_suspect)
  var swaps = List<(Size, blame.Swap)>()
  for at, link in links {
    if is_suspect[at] and kept.better_swap(link) is some(found) { swaps.push((at, found)) }
  }

  (at, best) = try swaps.min_by(((_, one)) => one.rise)
  (at, best.rival)
}

fn search_from(count: Size, links: [Link], take is_suspect: List<Bool>) -> List<Bool> {
  fitted = suspect_until_loops_close(count, links, edit is_suspect)

  // A good link can look bad beside faults that hadn't been found yet, so it gets a second chance.
  for at, link in links {
    if is_suspect[at] and not fitted.contradicts(link) { is_suspect[at] = false }
  }

  _ = suspect_until_loops_close(count, links, edit is_suspect)
  is_suspect
}

// Returns the fit of the links that are left.
fn suspect_until_loops_close(count: Size, links: [Link], edit is_suspect: [Bool]) -> Fit {
  loop {
    fitted = Fit.without(count, links, is_suspect)
    var outliers = List<Outlier>()
    for at, link in links {
      if not is_suspect[at] and as_outlier(at, link, fitted) is some(outlier) {
        outliers.push(outlier)
      }
    }

    if outliers.is_empty() { return fitted }
    for at in worst_batch(outliers) { is_suspect[at] = true }
  }
}

// A link of the fit that the others contradict. `deviations` is how far the loops through it are
// from closing.
data Outlier { at: Size, deviations: F64, leverage: F64 }

// The test in `Fit.contradicts`, for a link that's part of the fit.
fn as_outlier(at: Size, link: Link, fitted: Fit) -> Outlier? {
  leverage = fitted.leverage(link)
  redundancy = 1.0 - leverage
  if redundancy < fit.precision { return none }  // No loop tests this link.

  // Rounding mustn't tip a link that's exactly at the limit.
  deviations = fitted.residual(link).abs() / (link.uncertainty * redundancy.sqrt())
  if deviations > tolerance * (1.0 + fit.precision) {
    Outlier { at, deviations, leverage }
  } else {
    none
  }
}

// Returns the worst link and, to save fits in a large array, others that are at least half as bad.
// Their leverages total at most a half. So they can't split the graph, which takes a total of 1,
// and none is there only because one of the others drags it.
fn worst_batch(take outliers: List<Outlier>) -> List<Size> {
  worst = outliers.map(outlier => outlier.deviations).max() else return []
  outliers.retain(outlier => outlier.deviations >= worst / 2.0)
  outliers.sort_by(outlier => -outlier.deviations)

  var batch = List<Size>(), leverage = 0.0
  for outlier in outliers {
    leverage += outlier.leverage
    if leverage > 0.5 and not batch.is_empty() { break }
    batch.push(outlier.at)
  }

  batch
}

// Returns whether each link is left out of the spanning forest whose links close the most
// triangles.
fn outside_the_best_forest(count: Size, links: [Link]) -> List<Bool> {
  closed = closed_triangles(count, links)
  var joined = graph.UnionFind(), is_outside = List.filled(links.size, true)
  for at in List.filled_by(links.size, at => at).sorted_by(at => -closed[at]) {
    if joined.union(links[at].first, links[at].second) { is_outside[at] = false }
  }

  is_outside
}

// Returns how many of the triangles through each link add up.
fn closed_triangles(count: Size, links: [Link]) -> List<Int> {
  triangles = Triangles(count, links)
  links.map(link => {
    var closed = 0
    for third in 0..count {
      triangle = triangles.through(link, third) else continue
      if triangle.gap <= tolerance * triangle.deviation { closed += 1 }
    }

    closed
  })
}
