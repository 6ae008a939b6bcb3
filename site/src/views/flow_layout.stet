// Where everything goes in the picture of the flows. Support departments are stacked on the left
// and teams on the right. Only heights are worked out here.
import ../rules/allocation { Allocation }
import ../rules/sheet { Sheet }

// All the ribbons together are this thick.
const full_thickness = 200.0

// Room for a name and an amount.
const least_height = 44.0
const gap = 14.0

// A department has a box of `height`, and its ribbons fill the `thickness` in the middle of that.
pub data Node { key department: Int, cents: Int, top: F64, height: F64, thickness: F64 }

pub fn Node.middle(self) -> F64 { @top + @height / 2.0 }

pub fn Node.ribbons_top(self) -> F64 { @middle() - @thickness / 2.0 }

// The part of a source's own cost that a team bears. `left` and `right` are the tops of its ends.
pub data Ribbon { source: Int, team: Int, cents: Int, left: F64, right: F64, thickness: F64 }

// One support department's service to another, from the height `start` to the height `end`.
pub data Arc { provider: Int, user: Int, start: F64, end: F64 }

pub data Layout {
  height: F64,
  sources: List<Node>,
  teams: List<Node>,
  ribbons: List<Ribbon>,
  arcs: List<Arc>,
}

// If a support department is `picked`, only the arcs to and from it are laid out.
pub fn lay_out(sheet: Sheet, allocation: Allocation, picked: Int? = none) -> Layout {
  costs = sheet.positions_of(:support).map(at => (at, Int(sheet.departments[at].cost)))
  charged = sheet.positions_of(:revenue).map(at => (at, allocation.charged_by_others(at)))
  scale = full_thickness / F64(max(costs.sum(((_, cents)) => cents), 1))

  var sources = stack(costs, scale), teams = stack(charged, scale)
  height = max(bottom_of(sources), bottom_of(teams))
  center(edit sources, height)
  center(edit teams, height)

  ribbons = ribbons_between(sources, teams, allocation, scale)
  arcs = arcs_among(sources, sheet, picked)
  Layout { height, sources, teams, ribbons, arcs }
}

fn stack(amounts: [(Int, Int)], scale: F64) -> List<Node> {
  var nodes = List<Node>(), top = 0.0
  for (department, cents) in amounts {
    thickness = F64(cents) * scale
    height = max(thickness, least_height)
    nodes.push(Node { department, cents, top, height, thickness })
    top += height + gap
  }

  nodes
}

fn bottom_of(nodes: [Node]) -> F64 { nodes.last().map(node => node.top + node.height) else 0.0 }

fn center(edit nodes: List<Node>, height: F64) {
  margin = (height - bottom_of(nodes)) / 2.0
  for edit node in nodes { node.top += margin }
}

fn ribbons_between(
  sources: [Node],
  teams: [Node],
  allocation: Allocation,
  scale: F64,
) -> List<Ribbon> {
  var ribbons = List<Ribbon>(), rights = teams.map(team => team.ribbons_top())
  for from in sources {
    var left = from.ribbons_top()
    for at, to in teams {
      (source, team) = (from.department, to.department)
      cents = allocation.part_of(team, source)
      if cents == 0 { continue }
      thickness = F64(cents) * scale
      ribbons.push(Ribbon { source, team, cents, left, right: rights[at], thickness })
      left += thickness
      rights[at] += thickness
    }
  }

  ribbons
}

type Link { from: Node, to: Node }

fn arcs_among(sources: [Node], sheet: Sheet, picked: Int?) -> List<Arc> {
  links = sources
    .flat_map(from => sources.map(to => Link { from, to }))
    .filter(link => sheet.charged_usage(link.from.department, link.to.department) > 0)
    .filter(
      link => picked is none or picked == link.from.department or picked == link.to.department
    )
  ranks = Map.of(sources, node => (node.department, links.filter_map(link => link.rank_at(node))))

  links.map(link => Arc {
    provider: link.from.department,
    user: link.to.department,
    start: link.height_at(link.from, ranks),
    end: link.height_at(link.to, ranks),
  })
}

// Orders the arcs that meet a node from its top down, so that short ones nest inside long ones.
// Those from above come first, and of two between the same nodes, the one going up is outside.
fn Link.rank_at(self, node: Node) -> (Bool, Int)? {
  (from, to) = (@from.department, @to.department)
  if node.department != from and node.department != to { return none }
  reach = 2 * (from - to).abs() + if to < from { 1 } else { 0 }
  leads_down = node.department == min(from, to)
  (leads_down, if leads_down { -reach } else { reach })
}

fn Link.height_at(self, node: Node, ranks: Map<Int, List<(Bool, Int)>>) -> F64 {
  own = @rank_at(node) else panic("a link meets its own nodes")
  all = ranks.get(node.department) else panic("every node has its ranks")
  node.top + node.height * (F64(all.count(rank => rank < own)) + 0.5) / F64(all.size)
}
