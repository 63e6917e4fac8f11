// The middle of the planner: the plot, from above or from the side, over its timeline.
import ../state/editor
import ../state/open_plan
import ./map_overlay { Hint }
import ./marks { map_caption }
import ./plot_map { PlotMap }
import ./side_view { SideView }
import ./timeline { Timeline }

pub view Workspace() {
  <section class="workspace" aria-label="The plot">
    <header>
      if editor.is_side_on {
        <p class="hint">
          "Seen from the south. Heights are only a sketch."
          if open_plan.plot.has_old_trees() { " Old trees have dark trunks and outlines." }
        </p>
      } else {
        <Hint/>
      }
      <div class="segmented" role="group" aria-label="Viewpoint">
        <button
          class="small"
          aria-pressed={not editor.is_side_on}
          on.click={editor.look_side_on(false)}
        >
          "Above"
        </button>
        <button class="small" aria-pressed={editor.is_side_on} on.click={editor.look_side_on(true)}>
          "Side"
        </button>
      </div>
    </header>
    <figure>
      <div class="picture">
        if editor.is_side_on { <SideView/> } else { <PlotMap/> }
      </div>
      // It's outside the picture, where no crown can reach it.
      if not editor.is_side_on { <figcaption>{map_caption}</figcaption> }
    </figure>
    <Timeline/>
  </section>
}
