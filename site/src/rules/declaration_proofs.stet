// What players can rely on in any declaration.
import ./audience { Audience }
import ./component { Component, Feature }
import ./declaration { discloses, disclosures, is_overruled, is_same_use, tells_of }
import ./flows { Flow, derive, traces }
import ./practice { Practice }
import ./same_line { requires }
import ./setup { Setup, leaves_others_alone }

// No player is told "Not shared" of data that any component shares for that purpose, and nothing
// that's done with their data goes untold. It holds of any flows, and so of a saved release's too.
pub proof fn no_player_is_misled(flows: [Flow], done: Practice, audience: Audience) {
  require requires(flows, done, audience)
  claim every told: Practice {
    if done.partner is not none and told.partner is none and is_same_use(told, done) {
      not discloses(disclosures(flows), told, audience)
    }
  }

  claim tells_of(disclosures(flows), done, audience)
}

// Turning off or removing one component never removes a disclosure that another still requires.
// Changing its audiences or its record leaves what the others do declared too, since `set_status`,
// `switch` and `replace_record` all claim what's required here.
pub proof fn other_disclosures_stay(before: Setup, after: Setup, changed: Component) {
  require leaves_others_alone(before, after, changed)
  claim every feature: Feature, practice: Practice, audience: Audience {
    if feature.component() != changed and before.does(feature, practice, audience) {
      tells_of(disclosures(derive(after)), practice, audience)
    }
  }

  // Only new sharing can take a "Not shared" away, and a component that's off shares nothing.
  claim every feature: Feature, practice: Practice, audience: Audience {
    is_still_done = feature.component() != changed and before.does(feature, practice, audience)
    was_declared = discloses(disclosures(derive(before)), practice, audience)
    if after.status(changed) != :on and is_still_done and was_declared {
      discloses(disclosures(derive(after)), practice, audience)
    }
  }

  prove every feature: Feature, practice: Practice, audience: Audience {
    if feature.component() != changed and before.does(feature, practice, audience) {
      requires(derive(after), practice, audience)
    }
  }

  prove every kept: Practice, audience: Audience {
    if after.status(changed) != :on and is_overruled(derive(after), kept, audience) {
      is_overruled(derive(before), kept, audience)
    }
  } by {
    if derive(after).first_where(
      it => is_same_use(it.practice, kept)
        and it.practice.partner is not none
        and it.audiences.has(audience)
    ) is some(found) {
      prove traces(derive(before), found.feature, found.practice, audience)
    }
  }
}
