// The grower's own figures for each species' crown.
import ../rules/ground { in_meters }
import ../rules/shade { Crown }
import ../rules/species { Species, plantable }
import ../state/calendar
import ../state/document
import ./marks { SpeciesName }
import ./typed_length { typed_width }

pub view CrownsPanel() {
  <p class="muted">"These figures are only a start. Change them to match how trees grow here."</p>
  for species in plantable.filter(species => species != :cocoa) {
    <CrownFields species={species}/>
  }
}

view CrownFields(species: Species) {
  live crown = document.plan.crowns.get(species)

  fn change(make_change: fn(edit Crown)) {
    document.change(plan => {
      var changed = plan.crowns.get(species)
      make_change(edit changed)
      plan.crowns.edited[species] = changed
    })
  }

  <section role="group" aria-label={species.label}>
    <header>
      <h3><SpeciesName species={species}/></h3>
      <small class="muted">
        "{in_meters(calendar.canopy.width(species))} wide in year {calendar.year}"
      </small>
    </header>
    <div class="fields">
      <label>
        "Full width (m)"
        <input
          inputmode="decimal"
          value={typed_width(@crown.width)}
          on.change={change(it => it.width = value.meters)}
        />
      </label>
      <label>
        "Years to grow"
        <input inputmode="numeric" value={@crown.years} on.change={change(it => it.years = value)}/>
      </label>
      <label>
        "Shade (%)"
        <input
          inputmode="numeric"
          data-tip="The share of sunlight that one crown blocks, beside its trunk"
          value={@crown.density}
          on.change={change(it => it.density = value)}
        />
      </label>
    </div>
  </section>
}
