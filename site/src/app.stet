import site
import widgets/toasts
import widgets/tooltips
import ./views/map_overlay { Hint }
import ./views/plot_map { PlotMap }
import ./views/side_panel { SidePanel }
import ./views/timeline { Timeline }
import ./views/toolbox { Toolbox }
import ./views/top_bar { TopBar }

const config = site.Config { base: "./" }

view Page() {
  <div class="app">
    <TopBar/>
    <main class="planner">
      <Toolbox/>
      <section class="stage" aria-label="The plot">
        <Hint/>
        <PlotMap/>
        <Timeline/>
      </section>
      <SidePanel/>
    </main>
    <toasts.ToastList/>
    <tooltips.Tooltips/>
  </div>
}
