import ./samples { Drawn, Node, are_joined, links_of }

test "two loops that one link joins don't check each other" {
  pairs: List<(Size, Size)> = [(0, 1), (1, 2), (0, 2), (2, 3), (3, 4), (4, 5), (3, 5)]
  links = pairs.map(((a, b)) => samples.link(a, b))
  expect chain_groups(7, links) == [0, 0, 0, 0, 0, 0, 6]
  expect loop_groups(7, links) == [0, 0, 0, 3, 3, 3, 6]
}

test "a loop group survives the loss of any one link" (drawn: List<Drawn>, a: Node, b: Node) {
  links = links_of(drawn)
  labels = loop_groups(samples.count, links)
  survives = links.all(lost => are_joined(links.filter(link => link != lost), a, b))
  expect (labels[a] == labels[b]) == (are_joined(links, a, b) and survives)
}

test "the forest's offsets leave nothing over when every loop closes" (
  drawn: List<Drawn>,
  truth: [i32; 7],
) {
  links =
    links_of(drawn).map(link => Link { ..link, delay: Int(truth[link.first]) - truth[link.second] })
  offsets = forest_offsets(samples.count, links)
  for link in links {
    expect offsets[link.first] - offsets[link.second] == link.delay
  }
}

test "a second link of the same pair closes no loop" {
  expect loop_groups(2, [samples.link(0, 1, 5), samples.link(1, 0, 7)]) == [0, 1]
}
