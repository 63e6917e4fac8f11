// What's printed: the staking plan, the nursery order and the removal calendar.
import ../rules/cutting { Visit, kept_trees, removal_calendar }
import ../rules/figures
import ../rules/ground { in_meters }
import ../rules/order { nursery_order }
import ../rules/staking { stake_lines }
import ../rules/tags { tag_list }
import ../rules/targets { Stage }
import ../rules/thinning { Cause }
import ../state/open_plan
import ../state/tagging
import ./early_cuts { EarlyCuts }
import ./fields { FigureField }
import ./sheet_tables { LineTable, OldTreeTable, OrderTable }
import ./staking_map { StakingMap }

pub view Sheets() {
  live lines = stake_lines(open_plan.plot)

  <main class="sheets">
    <TagBar/>
    <Sheet title="Staking plan" id="staking">
      <StakingMap/>
      <p>
        "Start at the northwest corner. For each line, measure down from the north edge, "
        "stretch a tape from west to east, and tag the stakes in the order given."
      </p>
      <LineTable lines={@lines} label="Stakes" counted="Stakes" tags_width={96}/>
      if open_plan.plot.has_old_trees() {
        <section id="old-trees"><h3>"Already standing"</h3><OldTreeTable/></section>
      }
    </Sheet>
    <OrderSheet/>
    <RemovalSheet/>
  </main>
}

// It's one button in both states, so that it keeps the focus.
view TagBar() {
  is_fixed = open_plan.plot.has_fixed_tags()

  <div class="tag-bar">
    <p role="status">
      if is_fixed {
        "The tags are fixed. Each plant keeps its own, and a new plant gets a new one."
      } else {
        "Until the tags are fixed, they change when the layout does."
      }
    </p>
    <button on.click={if is_fixed { tagging.renumber() } else { tagging.fix() }}>
      if is_fixed { "Renumber the tags" } else { "Fix the tags" }
    </button>
  </div>
}

// Each sheet names the plot, since they go to different people.
view Sheet(title: Str, children: view(), ...article) {
  plot = open_plan.plot
  size = "{in_meters(plot.width)} × {in_meters(plot.length)} ({plot.hectares()} ha)"
  details = [open_plan.plan.name, open_plan.plan.grower, size].filter(part => not part.is_blank())
  <article class="field-sheet light" ...>
    <header><h2>{title}</h2><p>{details.join(" · ")}</p></header>
    if not plot.has_fixed_tags() {
      <p class="draft">"Draft: tags may change. Fix the tags before staking."</p>
    }
    children()
  </article>
}

view OrderSheet() {
  live lines = nursery_order(open_plan.plot.plants, open_plan.plan.spare_percent)

  <Sheet title="Nursery order" id="order">
    <label>
      "Spares for plants that die (%)"
      <FigureField
        figure={figures.spares}
        text="{open_plan.plan.spare_percent}"
        on.enter={open_plan.change(plan => plan.spare_percent = value)}
      />
    </label>
    <OrderTable lines={@lines}/>
    <p id="order-total">
      <strong>"{@lines.sum(line => line.total).with_noun("plant")} in all,"</strong>
      " for {@lines.sum(line => line.staked).with_noun("stake")}."
      " Spares are {open_plan.plan.spare_percent}% of each kind, rounded up."
    </p>
    <EarlyCuts/>
    <footer><span>"Grower"</span><span>"Sourcing team"</span><span>"Deliver by"</span></footer>
  </Sheet>
}

view RemovalSheet() {
  live visits = removal_calendar(open_plan.plot, open_plan.seasons)

  trees = open_plan.plot.shade_trees()
  old_count = trees.count(tree => tree.is_old())
  kept = kept_trees(open_plan.plot, open_plan.tags)

  <Sheet title="Removal calendar" id="removals">
    <p>
      "The plot starts with {trees.size.with_noun("shade tree")}: "
      "{old_count.with_commas()} old and {(trees.size - old_count).with_commas()} planted."
    </p>
    for visit in @visits key visit.year { <YearOfCutting visit={visit}/> }
    if @visits.all(visit => not visit.has(:proposal)) { <p>"No removals are proposed."</p> }
    if not kept.is_empty() { <p><strong>"Never remove:"</strong> " {tag_list(kept)}"</p> }
    <p>"Shade targets: {Stage.all.map(stage => describe_target(stage)).join(", ")}."</p>
    <p class="muted">"These years are estimates. Look at the shade in the field before you cut."</p>
  </Sheet>
}

view YearOfCutting(visit: Visit) {
  <section class="visit" data-year={visit.year}>
    <h3>
      "Year {visit.year}: {describe_work(visit)}, with {visit.standing.with_commas()} left standing"
    </h3>
    for felling in visit.fellings {
      words = words_for(felling.cause)

      // A year that has only proposals needs no heading to tell them apart.
      if visit.has(:harvest) { <h4>{words.heading}</h4> }
      <LineTable lines={felling.lines} label="{words.noun} in year {visit.year}" counted="Trees"/>
    }
  </section>
}

data Words { verb: Str, noun: Str, heading: Str }

table words_for(cause: Cause) -> Words {
  :proposal => Words { verb: "remove", noun: "Removals", heading: "Proposed removals" }
  :harvest  => Words { verb: "harvest", noun: "Harvest", heading: "Harvest" }
}

// As in "remove 22 trees and harvest 1".
fn describe_work(visit: Visit) -> Text {
  var parts = List<Text>()
  for i, felling in visit.fellings {
    count = if i == 0 { felling.count.with_noun("tree") } else { felling.count.with_commas() }
    parts.push("{words_for(felling.cause).verb} {count}")
  }

  parts.join(" and ")
}

fn describe_target(stage: Stage) -> Text {
  target = open_plan.plan.targets.get(stage)
  "{target.minimum}–{target.maximum}% from year {open_plan.plan.targets.years_of(stage).0}"
}
