import site
import widgets/dialog
import widgets/shortcuts { Command }
import widgets/toasts
import widgets/tooltips
import ./rules/plot { Plot }
import ./state/editor
import ./state/files
import ./state/open_plan
import ./state/planting
import ./state/screen
import ./state/tagging
import ./views/sheets { Sheets }
import ./views/side_panel { SidePanel }
import ./views/stray_clicks { StrayClickFilter }
import ./views/toolbox { Toolbox }
import ./views/top_bar { TopBar }
import ./views/workspace { Workspace }

const config = site.Config { base: "./" }

// No control loses a kept tree or its mark without a yes, apart from those that are listed below.
claim before open_plan.note_edit(before, after) {
  after.has_all_kept_trees_of(before) or dialog.confirm returned true
}

// Nor does any change a fixed tag or hand it on, unless the person has agreed to renumber.
claim before open_plan.note_edit(before, after) { after.has_fixed_tags_of(before) }
claim before Plot.release_tags() { dialog.confirm returned true }

claim never uses open_plan.change_freely except [
  open_plan.change,
  planting.set_kept,
  planting.move,
  tagging.renumber,
  files.replace_with,
]

claim never uses Storage.set except [
  open_plan.change_freely,
  open_plan.undo_change,
  open_plan.redo_change,
]

// No file or printout is made from a copy of the plan that may have missed another tab's change.
claim before Files.download(_) { open_plan.catch_up called }
claim before Window.print() { open_plan.catch_up called }

type Shortcut = undo | redo | print | put_down_tool

live commands = [
  Command { id: Shortcut.undo, label: "Undo", keys: "mod+z" },
  Command { id: Shortcut.redo, label: "Redo", keys: "mod+shift+z" },
  Command { id: Shortcut.print, label: "Print", keys: "mod+p" },
  Command { id: Shortcut.put_down_tool, label: "Go back to Select", keys: "escape" },
]

fn run(shortcut: Shortcut) {
  editor.cancel()
  match shortcut {
    :undo => open_plan.undo_change()
    :redo => open_plan.redo_change()
    :print => screen.print_sheets()
    :put_down_tool => editor.choose(:select)
  }
}

view Page() {
  var listener = shortcuts.Listener()

  // The listener would leave the undo keys to a field, but ours hold back those that they need.
  fn press(key: KeyEvent) {
    if @listener.press(KeyEvent { ..key, in_text_field: false }, @commands) is some(id) { run(id) }
  }

  <div class="app" on.keydown={press(event)}>
    <TopBar/>
    match screen.current {
      :planner => <Planner/>
      :sheets => <Sheets/>
    }
    <dialog.ConfirmDialog/>
    <StrayClickFilter/>
    <toasts.ToastList/>
    <tooltips.Tooltips/>
  </div>
}

view Planner() {
  <main class="planner">
    <Toolbox/>
    <Workspace/>
    <SidePanel/>
  </main>
}
