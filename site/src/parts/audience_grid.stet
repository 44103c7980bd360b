// The checkboxes that switch a feature on, by age group and region.
import ../english
import ../rules/audience { Age, Audience, Region }
import ../rules/component { Feature }
import ../studio

pub view AudienceGrid(feature: Feature) {
  live label = studio.names.label(feature)
  live core_label = studio.names.label(feature.component().core())

  fn is_available(audience: Audience) -> Bool {
    feature.is_core() or studio.setup.is_set(feature.component().core(), audience)
  }

  // A heading ticks its whole line, or clears it if there's nothing left to tick.
  fn toggle(audiences: [Audience]) {
    unticked = audiences.filter(it => is_available(it) and not studio.setup.is_set(feature, it))
    if unticked.is_empty() {
      studio.switch(studio.open_id, feature, audiences, false)
    } else {
      studio.switch(studio.open_id, feature, unticked, true)
    }
  }

  <div class="grid" role="group" aria-label="Who gets {@label}">
    <button class="plain" aria-label="{@label}: All" on.click={toggle(Audience.all)}>"All"</button>
    for region in Region.all {
      <button
        class="plain"
        aria-label="{@label}: {region.label}"
        on.click={toggle(region.audiences())}
      >
        {region.label}
      </button>
    }
    for age in Age.all {
      <button
        class="plain"
        title={age.years}
        aria-label="{@label}: {age.label}"
        on.click={toggle(age.audiences())}
      >
        {age.label}
      </button>
      for audience in age.audiences() {
        is_ticked = studio.setup.is_set(feature, audience)
        is_dimmed = is_ticked and not is_available(audience)
        <label class.dimmed={is_dimmed}>
          <input
            type="checkbox"
            aria-label="{@label}: {english.players([audience])}"
            title={
              if is_dimmed {
                "This counts for nothing until {@core_label} is ticked here too."
              }
            }
            checked={is_ticked}
            disabled={not is_ticked and not is_available(audience)}
            on.change={studio.switch(studio.open_id, feature, [audience], checked)}
          />
        </label>
      }
    }
  </div>
}
