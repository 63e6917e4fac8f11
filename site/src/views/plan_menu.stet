// The commands that start, save and open a plan.
import icons { Icon }
import uploads
import widgets/menus
import ../state/files

pub view PlanMenu() {
  <menus.Popover
    class="ghost"
    aria-label="File"
    popup_label="Plan commands"
    popup_class="plan-menu"
  >
    view label() {
      <Icon name={icons.folder_open}/><span class="wide-only">"File"</span>
    }
    <Item on.click={files.start_empty()}>
      <Icon name={icons.square_dashed}/>"Start an empty plot"
    </Item>
    <Item on.click={files.open_example()}><Icon name={icons.trees}/>"Load the example"</Item>
    <Item on.click={files.download()}><Icon name={icons.download}/>"Save to a file"</Item>
    <uploads.FileButton class="ghost" accept=".json" multiple={false} on.files={open_chosen(value)}>
      <Icon name={icons.upload}/>"Open a file"
    </uploads.FileButton>
  </menus.Popover>
}

fn open_chosen(chosen: [File]) {
  for file in chosen { files.open(file) }
  menus.close_popover()
}

view Item(on.click, children: view()) {
  fn pick() {
    on.click()
    menus.close_popover()
  }

  <button class="ghost" on.click={pick()}>children()</button>
}
