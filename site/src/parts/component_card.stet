// One of the game's components, which opens to show its features.
import icons { Icon }
import widgets/toasts
import ../english
import ../rules/component { Component, Feature }
import ../rules/offers { Offer, offers_for }
import ../studio
import ./added_dialog { AddedDialog }
import ./audience_grid { AudienceGrid }
import ./chips { Emblem }
import ./delete_button { DeleteButton }
import ./record_dialog { RecordDialog }

pub view ComponentCard(component: Component, is_open: Bool, on.toggle, on.remove) {
  live name = studio.names.of(component)
  live category = studio.setup.category(component)
  live is_on = studio.setup.status(component) == :on
  live is_unknown = studio.unknowns.any(it => it.component() == component)
  live has_wrong_country = studio.wrong_country_features.any(it => it.component() == component)

  <li class="card component" id="component-{component.slug()}" class.off={not @is_on}>
    <div class="top">
      <button
        class="plain opener"
        aria-label="Options of {@name}"
        aria-expanded={is_open}
        on.click={on.toggle()}
      >
        <Icon name={if is_open { icons.chevron_down } else { icons.chevron_right }}/>
        <Emblem category={@category}/>
        <span class="words">
          <span class="name">
            <strong>{@name}</strong>
            if @is_unknown { <span class="badge warning">"Unknown behavior"</span> }
            if @has_wrong_country {
              <span class="badge danger">"Company in the wrong country"</span>
            }
          </span>
          <small class="muted reach">
            "{@category.label} · "
            if studio.setup.version(component) is some(version) { "Version {version} · " }
            if @is_on {
              {english.players(studio.setup.reach(component.core()))}
            } else {
              "Turned off"
            }
          </small>
        </span>
      </button>
      <input
        type="checkbox"
        role="switch"
        aria-label="Enable {@name}"
        checked={@is_on}
        on.change={studio.set_status(studio.open_id, component, if checked { :on } else { :off })}
      />
      <button class="ghost icon" aria-label="Remove {@name}" on.click={on.remove()}>
        <Icon name={icons.trash_2}/>
      </button>
    </div>
    if is_open {
      if not @is_on {
        <p class="paused muted">"These settings apply once it's turned on again."</p>
      }
      if component is :added(id) { <VersionRow id={id}/> }
      for feature in studio.setup.features()
          if feature.component() == component
          key feature.slug() {
        <FeatureRow feature={feature}/>
      }
    }
  </li>
}

view VersionRow(id: Int) {
  var is_editing = false
  live added = studio.setup.added[id]

  <div class="version">
    <p>"Only the records for version {@added.version} count."</p>
    <button class="small" aria-label="Update or edit {@added.name}" on.click={@is_editing = true}>
      <Icon name={icons.pencil}/>"Update or edit"
    </button>
  </div>
  if @is_editing {
    <AddedDialog id={id} on.save={@is_editing = false} on.close={@is_editing = false}/>
  }
}

view FeatureRow(feature: Feature) {
  live lines =
    english.behavior(studio.setup.practices(feature), studio.setup.collects_nothing(feature))

  <div class="feature" data-feature={feature.slug()}>
    <div class="about">
      <h3>
        {studio.names.label(feature)} if not feature.is_core() {
          " " <span class="eyebrow">"Option"</span>
        }
      </h3>
      <ul class="practices">
        for index, line in @lines key index { <li>{line}</li> }
      </ul>
      if feature.catalog_record() is none { <StudioRecord feature={feature}/> }
      if feature is :added(own) and not feature.is_core() {
        <div><DeleteButton feature={own}/></div>
      }
    </div>
    <AudienceGrid feature={feature}/>
  </div>
}

// What stands in for the catalog's record, where it has none.
view StudioRecord(feature: Feature) {
  var is_editing = false
  live record = studio.setup.studio_record(feature)
  live verb = if @record is none { "Record behavior" } else { "Edit record" }
  live offers = offers_for(feature, studio.open_id, studio.games)

  // It gets the focus once an offer is taken, since that offer's button goes.
  <div class="record" class.unknown={@record is none} tabindex="-1">
    <p>
      if @record is some(record) {
        "Recorded by the studio. Source: {record.source}"
      } else if feature.is_core() {
        "Nobody has recorded what this collects, or whether turning it off stops that. Record it or remove it before you finish."
      } else {
        "Nobody has recorded what this option collects. You can't finish while it's on for anyone."
      }
    </p>
    <button
      class="small"
      aria-label="{@verb} of {studio.names.label(feature)}"
      on.click={@is_editing = true}
    >
      {@verb}
    </button>
    for index, offer in @offers key index { <OfferedRecord offer={offer}/> }
  </div>
  if @is_editing {
    <RecordDialog feature={feature} on.close={@is_editing = false}/>
  }
}

view OfferedRecord(offer: Offer) {
  live label = "Use the record from {studio.labels[offer.giver]}"
  live lines = english.behavior(offer.record.practices, offer.record.collects_nothing)

  fn take_it() {
    if studio.take_offer(offer) { return }
    toasts.show("Another tab has just changed this, so the record wasn't used.", kind: :error)
  }

  <div class="offer">
    <p>"Recorded for another game. Source: {offer.record.source}"</p>
    <ul class="lines">
      for index, line in @lines key index { <li>{line}</li> }
    </ul>
    <button
      class="small"
      aria-label="{@label} for {studio.names.label(offer.key.feature())}"
      on.click={take_it()}
    >
      {@label}
    </button>
  </div>
}
