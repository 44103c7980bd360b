// Draws the map. The nodes are buttons, and the lines stretch to fill the space between them.
import icons { Icon }
import ../rules/catalog { Category }
import ../rules/graph { Graph, Link, Node, joins }
import ../studio

pub fn name_of(node: Node) -> Text {
  match node {
    :source(component) => studio.names.of(component)
    :collected(kind) => kind.label
    :unknown => "Unknown data"
    :partner(partner) => partner.name
    :not_shared => "Not shared"
  }
}

fn category_of(node: Node) -> Category? {
  :source(component) = node else return none
  studio.setup.category(component)
}

pub view FlowMap(graph: Graph, chosen: Node?, on.choose: Node?) {
  var hovered: Node? = none
  live followed =
    (@hovered else chosen).map(node => graph.routes.filter(it => it.has(node))) else []
  live lit = if @followed.is_empty() { graph.routes } else { @followed }

  <div class="map">
    <span class="eyebrow">"Component"</span>
    <span class="eyebrow">"Collects"</span>
    <span class="eyebrow">"Goes to"</span>
    for column, nodes in graph.columns key column {
      if column > 0 {
        <Lines links={graph.links(column - 1)} lit={@lit} disputed={graph.disputed}/>
      }
      <div class="column">
        for row, node in nodes key row {
          is_disputed = node is :collected(_) and graph.disputed.any(it => it.has(node))
          <button
            class="plain node"
            class.dim={not @lit.any(it => it.has(node))}
            class.disputed={is_disputed}
            class.unknown={node == :unknown}
            data-category={category_of(node)}
            aria-pressed={chosen == node}
            on.pointerenter={@hovered = node}
            on.pointerleave={@hovered = none}
            on.click={on.choose(if chosen == node { none } else { node })}
          >
            <span>{name_of(node)}</span>
            if is_disputed {
              <Icon name={icons.triangle_alert} aria-label="contradicts an answer"/>
            }
            if node is :partner(partner) and partner.is_abroad {
              <Icon name={icons.plane} aria-label="outside Vietnam"/>
            }
          </button>
        }
      </div>
    }
  </div>
}

view Lines(links: List<Link>, lit: List<List<Node>>, disputed: List<List<Node>>) {
  <div class="lines">
    <svg viewBox="0 0 100 100" preserveAspectRatio="none" aria-hidden="true">
      for index, link in links key index {
        (from, to) = (link.from_height.to_fixed(2), link.to_height.to_fixed(2))
        <path
          class="line"
          class.dim={not joins(lit, link.from, link.to)}
          class.disputed={joins(disputed, link.from, link.to)}
          class.unknown={link.to == :unknown}
          data-category={category_of(link.from)}
          d="M 0 {from} C 50 {from} 50 {to} 100 {to}"
        />
      }
    </svg>
  </div>
}
