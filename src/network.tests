// Four bubbles in a square: 0 on top, 1 on the left, 2 below and 3 on the right. The first edge
// separates 0 from 2.
fn four_edges() -> List<Edge> {
  rows = [
    (0, 1, 0, 2),
    (0, 2, 1, 0),
    (0, 3, 2, 1),
    (1, 4, 3, 2),
    (1, 5, 0, 3),
    (2, 3, 1, outside),
    (3, 4, 2, outside),
    (4, 5, 3, outside),
    (5, 2, 0, outside),
  ]
  rows.map(((from, to, left, right)) => Edge { from, to, left, right })
}

fn four() -> Network {
  Network.of(four_edges(), 4) else panic("the sample is well formed")
}

fn Network.neighbors(self) -> List<List<Int>> {
  List.filled_by(@bubble_count(), bubble => @border(bubble).map(dart => @right(dart)).sorted())
}

test "a swap parts two bubbles and joins two others" {
  var network = four()
  expect network.neighbors() == [[-1, 1, 2, 3], [-1, 0, 2], [-1, 0, 1, 3], [-1, 0, 2]]
  network.swap(0)
  expect network.neighbors() == [[-1, 1, 3], [-1, 0, 2, 3], [-1, 1, 3], [-1, 0, 1, 2]]
}

test "a swap can take a bubble off the outline, and put it back" {
  var network = four()
  network.swap(12)
  expect network.neighbors()[2] == [0, 1, 3]
  network.swap(12)
  expect network.neighbors() == four().neighbors()
}

test "a bubble with two sides can't lose one" {
  var network = four()
  network.swap(2)
  expect network.border(1).size == 2
  expect network.border(1).all(dart => not network.can_swap(dart))
}

test "edges that don't make a foam are refused" {
  expect Network.of(four_edges(), 5) is none
  expect Network.of(four_edges(), 3) is none
  expect Network.of(four_edges()[1..], 4) is none

  var edges = four_edges()
  edges[0].left = 1
  expect Network.of(edges, 4) is none
}

test "after any swaps, each bubble is still in one piece" (choices: List<u8>) {
  var network = four()
  for choice in choices {
    dart = Int(choice) % 18
    if network.can_swap(dart) { network.swap(dart) }
    for bubble in 0..4 {
      own = List.filled_by(18, d => d).filter(d => network.left(d) == bubble)
      expect network.border(bubble).sorted() == own
    }
  }
}

test "a bubble in two pieces is noticed" {
  expect four().has_no_strays()

  // The bubbles on the left and right don't touch, so they can be given one name.
  edges = four_edges().map(edge => Edge {
    ..edge,
    left: if edge.left == 3 { 1 } else { edge.left },
    right: if edge.right == 3 { 1 } else { edge.right },
  })

  expect not (Network.of(edges, 3) else panic("its edges agree")).has_no_strays()
}

test "a network is joined as it was once a swap is undone, and not before" {
  dart = each(0..18)
  var network = four()
  if not network.can_swap(dart) { return }
  network.swap(dart)
  expect not network.is_joined_like(four()) and not four().is_joined_like(network)
  network.swap(dart)
  expect network.is_joined_like(four()) and four().is_joined_like(network)
}

test "a network is joined the same way however its edges are numbered" {
  first = each(0..9)
  edges = four_edges()[first..] + four_edges()[..first]
  expect (Network.of(edges, 4) else panic("its edges agree")).is_joined_like(four())
}

test "a mirror image has the same neighbors, but isn't joined the same way" {
  edges = four_edges().map(edge => Edge { ..edge, left: edge.right, right: edge.left })
  mirrored = Network.of(edges, 4) else panic("its edges agree")
  expect mirrored.neighbors() == four().neighbors() and not mirrored.is_joined_like(four())
}
