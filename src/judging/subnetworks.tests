import ../samples { Drawn, are_joined, links_of }

fn are_together(divided: [Subnetwork], one: Size, other: Size) -> Bool {
  divided.any(found => found.links.has(one) and found.links.has(other))
}

fn have_a_chain(one: Link, other: Link, links: [Link], avoiding: Int? = none) -> Bool {
  left = links.filter(link => link.first != avoiding and link.second != avoiding)
  start = if one.first == avoiding { one.second } else { one.first }
  end = if other.first == avoiding { other.second } else { other.first }
  are_joined(left, start, end)
}

test "links are in one group if they're joined, and in one block if no antenna parts them" (
  drawn: List<Drawn>,
) {
  links = links_of(drawn)
  (groups, found) = (joined_groups(samples.count, links), blocks(samples.count, links))
  expect groups.sum(one => one.links.size) == links.size
  expect found.sum(one => one.links.size) == links.size
  for i, one in links {
    for j, other in links[..i] {
      is_joined = have_a_chain(one, other, links)
      is_parted = any antenna in 0..samples.count { not have_a_chain(one, other, links, antenna) }
      expect are_together(groups, i, j) == is_joined
      expect are_together(found, i, j) == (is_joined and not is_parted)
    }
  }
}
