// The grower's own figures for each species' crown.
import ../rules/figures
import ../rules/ground { in_meters }
import ../rules/shade { Crown }
import ../rules/species { Species, plantable }
import ../state/open_plan
import ../state/shown_year
import ./fields { FigureField }
import ./marks { SpeciesName }

pub view CrownsPanel() {
  <p class="muted">"These figures are only a start. Change them to match how trees grow here."</p>
  for species in plantable.filter(species => species != :cocoa) {
    <CrownFields species={species}/>
  }
}

view CrownFields(species: Species) {
  live crown = open_plan.plan.crowns.get(species)

  fn change(make_change: fn(edit Crown)) {
    open_plan.change(plan => {
      var changed = plan.crowns.get(species)
      make_change(edit changed)
      plan.crowns.edited[species] = changed
    })
  }

  <section role="group" aria-label={species.label}>
    <header>
      <h3><SpeciesName species={species}/></h3>
      <small class="muted">
        "{in_meters(shown_year.canopy.width(species))} wide in year {shown_year.year}"
      </small>
    </header>
    <div class="fields">
      <label>
        "Full width (m)"
        <FigureField
          figure={figures.width}
          text="{@crown.width}"
          on.enter={change(it => it.width = value)}
        />
      </label>
      <label>
        "Years to grow"
        <FigureField
          figure={figures.years}
          text="{@crown.years}"
          on.enter={change(it => it.years = value)}
        />
      </label>
      <label>
        "Shade (%)"
        <FigureField
          figure={figures.density}
          data-tip="The share of sunlight that one crown blocks, beside its trunk"
          text="{@crown.density}"
          on.enter={change(it => it.density = value)}
        />
      </label>
    </div>
  </section>
}
