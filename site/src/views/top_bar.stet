// The page's name, and the commands that apply to the whole plan.
import icons { Icon }
import ../state/open_plan
import ../state/screen { Screen }
import ./plan_menu { PlanMenu }

pub view TopBar() {
  <header>
    <h1><img src="icon.svg" alt=""/><span>"Cocoa Shade Tree Plan"</span></h1>
    <div class="segmented" role="group" aria-label="Screens">
      for choice in Screen.all {
        <button aria-pressed={screen.current == choice} on.click={screen.show(choice)}>
          {choice.label}
        </button>
      }
    </div>
    <div class="commands">
      <button
        class="ghost icon"
        aria-label="Undo"
        data-tip="Undo"
        disabled={not open_plan.can_undo}
        on.click={open_plan.undo_change()}
      >
        <Icon name={icons.undo_2}/>
      </button>
      <button
        class="ghost icon"
        aria-label="Redo"
        data-tip="Redo"
        disabled={not open_plan.can_redo}
        on.click={open_plan.redo_change()}
      >
        <Icon name={icons.redo_2}/>
      </button>
      <PlanMenu/>
      <button id="print" class="primary" on.click={screen.print_sheets()}>
        <Icon name={icons.printer}/>"Print"
      </button>
    </div>
  </header>
}
