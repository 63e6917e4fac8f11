// Whose plot it is, and how large.
import ../rules/figures
import ../rules/ground { Meters }
import ../state/open_plan
import ../state/planting
import ./fields { FigureField, TextField }

pub view PlotPanel() {
  (width, length) = (Meters.units(open_plan.plot.width), Meters.units(open_plan.plot.length))

  <label>
    "Plot name"
    <TextField
      text={open_plan.plan.name}
      on.enter={open_plan.change(plan => plan.name = value.trim())}
    />
  </label>
  <label>
    "Grower"
    <TextField
      text={open_plan.plan.grower}
      on.enter={open_plan.change(plan => plan.grower = value.trim())}
    />
  </label>
  <section>
    <div class="fields">
      <label>
        "West to east (m)"
        <FigureField figure={figures.side} text="{width}" on.enter={planting.resize(width: value)}/>
      </label>
      <label>
        "North to south (m)"
        <FigureField
          figure={figures.side}
          text="{length}"
          on.enter={planting.resize(length: value)}
        />
      </label>
    </div>
    <p class="muted" id="area">"That's {open_plan.plot.hectares()} hectares."</p>
  </section>
}
