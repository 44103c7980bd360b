// Derives what's collected, why, from whom and with whom it's shared.
import json { Json }
import ./audience { Audience }
import ./catalog { CatalogFeature }
import ./component { Feature }
import ./practice { Practice }
import ./setup { Setup }

// One thing that one feature does, and the players that it does it to.
pub data Flow { feature: Feature, practice: Practice, audiences: List<Audience> }

pub Flow is Json {
  version = 2

  fn upgrade(take old: FlowV1) -> Flow {
    Flow { feature: :catalog(old.feature), practice: old.practice, audiences: old.audiences }
  }
}

// A flow as it was saved before components could be added.
data FlowV1 { feature: CatalogFeature, practice: Practice, audiences: List<Audience> }

pub FlowV1 is Json

pub spec fn traces(
  flows: [Flow],
  feature: Feature,
  practice: Practice,
  audience: Audience,
) -> Bool {
  any flow in flows {
    flow.feature == feature and flow.practice == practice and flow.audiences.has(audience)
  }
}

// It's one of its feature's practices, with all of that feature's players.
pub spec fn is_whole_flow(flow: Flow, setup: Setup) -> Bool {
  setup.practices(flow.feature).has(flow.practice) and flow.audiences == setup.reach(flow.feature)
}

pub fn derive(setup: Setup) -> List<Flow> {
  // Nothing that happens is left out, and nothing is made up.
  claim every feature: Feature, practice: Practice, audience: Audience {
    traces(result, feature, practice, audience) == setup.does(feature, practice, audience)
  }

  claim every flow in result { not flow.audiences.is_empty() }
  claim every flow in result { is_whole_flow(flow, setup) }

  setup.features().flat_map(feature => flows_of(setup, feature))
}

fn flows_of(setup: Setup, feature: Feature) -> List<Flow> {
  claim every practice: Practice, audience: Audience {
    traces(result, feature, practice, audience) == setup.does(feature, practice, audience)
  }

  claim every flow in result { flow.feature == feature and not flow.audiences.is_empty() }
  claim every flow in result { is_whole_flow(flow, setup) }

  audiences = setup.reach(feature)
  if audiences.is_empty() { return [] }
  setup.practices(feature).map(practice => Flow { feature, practice, audiences })
}
