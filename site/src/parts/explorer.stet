// The map, with a filter for audiences and the details of whichever node is picked.
import fields
import icons { Icon }
import extra/data_table
import ../english
import ../rules/audience { Age, Audience, Region }
import ../rules/flows { Flow }
import ../rules/graph { Graph, Node, for_audiences, route }
import ../rules/same_line { each_line_once }
import ../studio
import ./flow_map { FlowMap, name_of }

pub view Explorer() {
  var age: Age? = none
  var region: Region? = none
  var chosen: Node? = none

  live audiences = Audience.all.filter(
    it => it.age == (@age else it.age) and it.region == (@region else it.region)
  )
  live shown = for_audiences(studio.data_flows, @audiences)
  live disputed =
    studio.findings.filter(it => it.verdict == :contradicted).flat_map(it => it.evidence)
  live map =
    Graph(@shown, for_audiences(@disputed, @audiences), studio.unknowns.map(it => it.component()))

  <div class="card stack">
    <div class="row">
      <p class="muted hint">"Pick anything on the map to follow its data."</p>
      <select aria-label="Age group" value={edit @age}>
        <option value="">"All ages"</option>
        for choice in Age.all {
          <option value={choice.name}>"{choice.label} ({choice.years})"</option>
        }
      </select>
      <select aria-label="Region" value={edit @region}>
        <option value="">"All regions"</option>
        for choice in Region.all { <option value={choice.name}>{choice.label}</option> }
      </select>
    </div>
    if @map.routes.is_empty() {
      <p class="empty">"No component collects anything from these players."</p>
    } else {
      <FlowMap graph={@map} chosen={@chosen} on.choose={@chosen = value}/>
      <div class="row muted legend">
        <span><Icon name={icons.triangle_alert}/>"Contradicts an answer"</span>
        <span><Icon name={icons.plane}/>"Outside Vietnam"</span>
      </div>
    }
    if @chosen is some(node) {
      followed = @shown.filter(it => route(it).has(node))
      if not followed.is_empty() { <Details title={name_of(node)} flows={followed}/> }
    }
  </div>
}

// Two features can have the same full name, since the studio may put a "›" in one.
data Detail { feature: Text, component: Text, practice: Text, players: Text }
pub Detail is fields.Fields

view Details(title: Str, flows: List<Flow>) {
  live rows = each_line_once(flows).map(flow => Detail {
    feature: flow.feature.slug(),
    component: studio.names.in_full(flow.feature),
    practice: english.usage(flow.practice),
    players: english.players(flow.audiences),
  })

  live columns = [
    data_table.column("component", "Component", cell_class: "wrap"),
    data_table.column("practice", "Collects", cell_class: "wrap"),
    data_table.column("players", "From", cell_class: "wrap"),
  ]
  live table =
    data_table.table(@rows, row => "{row.feature}: {row.practice}", @columns, is_paged: false)

  <data_table.Table table={@table} label={title}/>
}
