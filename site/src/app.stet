import site
import widgets/toasts
import widgets/tooltips
import ./views/map_overlay { Hint }
import ./views/plot_map { PlotMap }
import ./views/timeline { Timeline }
import ./views/toolbox { Toolbox }
import ./views/top_bar { TopBar }
import ./views/year_panel { YearPanel }

const config = site.Config { base: "./" }

view Page() {
  <div class="app">
    <TopBar/>
    <main class="planner">
      <Toolbox/>
      <section class="stage" aria-label="The plot">
        <Hint/>
        <PlotMap/>
        <Timeline/>
      </section>
      <aside class="side-panel"><div class="panel"><YearPanel/></div></aside>
    </main>
    <toasts.ToastList/>
    <tooltips.Tooltips/>
  </div>
}
