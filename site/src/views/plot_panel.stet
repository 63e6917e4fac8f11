// Whose plot it is, and how large.
import ../rules/ground { Meters }
import ../state/document
import ../state/planting

type TypedSide = Meters where 10.0 <= it <= 100.0, "Enter from 10 to 100 m."

fn typed(decimeters: Int) -> TypedSide { Meters.units(decimeters) }

pub view PlotPanel() {
  (width, length) = (document.plot.width, document.plot.length)

  <label>
    "Plot name"
    <input
      value={document.plan.name}
      on.change={document.change(plan => plan.name = value.trim())}
    />
  </label>
  <label>
    "Grower"
    <input
      value={document.plan.grower}
      on.change={document.change(plan => plan.grower = value.trim())}
    />
  </label>
  <section>
    <div class="fields">
      <label>
        "West to east (m)"
        <input
          inputmode="decimal"
          value={typed(width)}
          on.change={planting.resize(width: value.units)}
        />
      </label>
      <label>
        "North to south (m)"
        <input
          inputmode="decimal"
          value={typed(length)}
          on.change={planting.resize(length: value.units)}
        />
      </label>
    </div>
    <p class="muted" id="area">"That's {document.plot.hectares()} hectares."</p>
  </section>
}
