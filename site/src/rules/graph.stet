// Arranges flows as a map in three columns: components, kinds of data, and where the data goes.
import ./audience { Audience }
import ./component { Component, in_order }
import ./flow_queries { components_in, kinds_in }
import ./flows { Flow }
import ./practice { Kind, Partner }
import ./same_line { line_key }

pub type Node = source(Component) | collected(Kind) | unknown | partner(Partner) | not_shared

// The nodes that a flow passes through, from left to right.
pub fn route(flow: Flow) -> List<Node> {
  end = line_key(flow.practice).partner.map(it => Node.partner(it)) else Node.not_shared
  [:source(flow.feature.component()), :collected(flow.practice.kind), end]
}

pub fn for_audiences(flows: [Flow], audiences: [Audience]) -> List<Flow> {
  flows.filter(flow => flow.audiences.any(it => audiences.has(it)))
}

// `disputed` has the routes that contradict an answer.
pub data Graph { columns: List<List<Node>>, routes: List<List<Node>>, disputed: List<List<Node>> }

pub fn Graph.new(flows: [Flow], disputed: [Flow], unknown: [Component]) -> Graph {
  routes = flows.map(route) + unknown.map(unknown_route)
  sources = in_order(components_in(flows) + unknown)
  var middle = kinds_in(flows).map(it => Node.collected(it))
  if not unknown.is_empty() { middle.push(:unknown) }

  var ends = List<Node>()
  for flow in flows {
    end = route(flow)[2]
    if not ends.has(end) { ends.push(end) }
  }

  first = sources.map(it => Node.source(it))
  second = untangled(middle, first, routes)
  Graph {
    columns: [first, second, untangled(ends, second, routes)],
    routes,
    disputed: disputed.map(route),
  }
}

fn unknown_route(component: Component) -> List<Node> { [:source(component), :unknown] }

// Putting each node at the average height of those that lead to it keeps most lines from crossing.
fn untangled(nodes: [Node], previous: [Node], routes: [List<Node>]) -> List<Node> {
  nodes.sorted_by(node => {
    rows = previous.filter(it => joins(routes, it, node)).filter_map(it => previous.find(it))
    rows.sum() * 100 / rows.size
  })
}

pub fn joins(routes: [List<Node>], from: Node, to: Node) -> Bool {
  routes.any(it => it.has(from) and it.has(to))
}

// The heights are percentages of a column, whose nodes are evenly spread.
pub data Link { from: Node, to: Node, from_height: F64, to_height: F64 }

// The links from one column to the next.
pub fn Graph.links(self, column: Size) -> List<Link> {
  (left, right) = (@columns[column], @columns[column + 1])
  var links = List<Link>()
  for from_row, from in left {
    for to_row, to in right {
      if not joins(@routes, from, to) { continue }
      (from_height, to_height) = (height(from_row, left.size), height(to_row, right.size))
      links.push(Link { from, to, from_height, to_height })
    }
  }

  links
}

fn height(row: Int, rows: Int) -> F64 { (F64(row) + 0.5) * 100.0 / F64(rows) }
