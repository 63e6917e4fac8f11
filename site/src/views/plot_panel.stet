// Whose plot it is, and how large.
import ../rules/figures
import ../rules/ground { Meters }
import ../state/document
import ../state/planting
import ./fields { FigureField, TextField }

pub view PlotPanel() {
  (width, length) = (Meters.units(document.plot.width), Meters.units(document.plot.length))

  <label>
    "Plot name"
    <TextField
      text={document.plan.name}
      on.enter={document.change(plan => plan.name = value.trim())}
    />
  </label>
  <label>
    "Grower"
    <TextField
      text={document.plan.grower}
      on.enter={document.change(plan => plan.grower = value.trim())}
    />
  </label>
  <section>
    <div class="fields">
      <label>
        "West to east (m)"
        <FigureField figure={figures.side} text="{width}" on.enter={planting.resize(width: value)}/>
      </label>
      <label>
        "North to south (m)"
        <FigureField
          figure={figures.side}
          text="{length}"
          on.enter={planting.resize(length: value)}
        />
      </label>
    </div>
    <p class="muted" id="area">"That's {document.plot.hectares()} hectares."</p>
  </section>
}
