import ../rules/helpers { random_sheet }
import ../rules/methods { settle }
import ../rules/network { Network }

// Whether ribbons, each a top and a thickness, lie edge to edge and just fill the node's bar.
fn fills(node: Node, ends: [(F64, F64)]) -> Bool {
  var edge = node.ribbons_top()
  for (top, thickness) in ends {
    if (top - edge).abs() > 0.001 { return false }
    edge += thickness
  }

  (edge - node.ribbons_top() - node.thickness).abs() < 0.001
}

test "ribbons fill the bars at both ends, and each arc joins its own two boxes" (seed: u64) {
  sheet = random_sheet(seed)
  :settled(charges) = settle(Network.of(sheet)) else return
  Layout { sources, teams, ribbons, arcs, .. } = lay_out(sheet, charges.reciprocal)
  for node in teams {
    arriving = ribbons.filter(it => it.team == node.department)
    expect fills(node, arriving.map(it => (it.right, it.thickness)))
  }

  for node in sources {
    leaving = ribbons.filter(it => it.source == node.department)
    expect fills(node, leaving.map(it => (it.left, it.thickness)))
    for arc in arcs {
      expect (node.top < arc.start < node.top + node.height) == (arc.provider == node.department)
      expect (node.top < arc.end < node.top + node.height) == (arc.user == node.department)
    }
  }
}
