// Whose plot it is, and how large.
import ../state/document
import ../state/planting
import ./typed_length { typed_side }

pub view PlotPanel() {
  (width, length) = (document.plot.width, document.plot.length)

  <label>
    "Plot name"
    <input
      value={document.plan.name}
      on.change={document.change(plan => plan.name = value.trim())}
    />
  </label>
  <label>
    "Grower"
    <input
      value={document.plan.grower}
      on.change={document.change(plan => plan.grower = value.trim())}
    />
  </label>
  <section>
    <div class="fields">
      <label>
        "West to east (m)"
        <input
          inputmode="decimal"
          value={typed_side(width)}
          on.change={planting.resize(width: value.meters.units)}
        />
      </label>
      <label>
        "North to south (m)"
        <input
          inputmode="decimal"
          value={typed_side(length)}
          on.change={planting.resize(length: value.meters.units)}
        />
      </label>
    </div>
    <p class="muted" id="area">"That's {document.plot.hectares()} hectares."</p>
  </section>
}
