import site
import widgets/tooltips
import ./views/plot_map { PlotMap }
import ./views/timeline { Timeline }
import ./views/year_panel { YearPanel }

const config = site.Config { base: "./" }

view Page() {
  <div class="app">
    <header class="top-bar"><h1>"Cocoa Shade Tree Plan"</h1></header>
    <main class="planner">
      <section class="stage" aria-label="The plot">
        <PlotMap/>
        <Timeline/>
      </section>
      <aside class="side-panel"><div class="panel"><YearPanel/></div></aside>
    </main>
    <tooltips.Tooltips/>
  </div>
}
