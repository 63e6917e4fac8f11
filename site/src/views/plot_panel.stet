// Whose plot it is, and how large.
import ../rules/figures
import ../rules/ground { Meters }
import ../state/document
import ../state/planting
import ./fields { FigureField }

pub view PlotPanel() {
  (width, length) = (Meters.units(document.plot.width), Meters.units(document.plot.length))

  <label>
    "Plot name"
    <input
      value={document.plan.name}
      on.change={document.change(plan => plan.name = value.trim())}
    />
  </label>
  <label>
    "Grower"
    <input
      value={document.plan.grower}
      on.change={document.change(plan => plan.grower = value.trim())}
    />
  </label>
  <section>
    <div class="fields">
      <label>
        "West to east (m)"
        <FigureField figure={figures.side} text="{width}" on.enter={planting.resize(width: value)}/>
      </label>
      <label>
        "North to south (m)"
        <FigureField
          figure={figures.side}
          text="{length}"
          on.enter={planting.resize(length: value)}
        />
      </label>
    </div>
    <p class="muted" id="area">"That's {document.plot.hectares()} hectares."</p>
  </section>
}
