// The page's frame: a bar along the top, and then the editor, the preview or both.
import icons { Icon }
import site
import extra/panes { Pane, Panes }
import widgets/tabs
import widgets/toasts
import ./box/box
import ./box/menu { RecipeMenu }
import ./box/sharing { ShareMenu }
import ./desk
import ./editor/editor { Editor }
import ./preview/preview { Preview }

const config = site.Config { base: "./" }

const side_by_side = [
  Pane { label: "Editor", size: 440, least: 280 },
  Pane { label: "Preview", least: 360 },
]

const phone = "(max-width: 760px)"

table Mode | label: Str {
  write    | "Write"
  cook     | "Cook"
}

var is_phone = Window.matches_media(phone)
var mode = if @is_phone { Mode.cook } else { Mode.write }

task follow_width {
  loop {
    await Window.wait_for(["resize"])
    @is_phone = Window.matches_media(phone)
  }
}

fn start_recipe() {
  box.open(box.blank_card())
  @mode = :write
  Window.focus("source")
}

fn print_recipe() {
  @mode = :cook
  Window.print()
}

view Page() {
  <div class="app" on.keydown.escape={desk.choose_nothing()}>
    <title>"{box.open_card.title()} · Mise"</title>
    <header class="bar">
      <span class="logo"><Icon name={icons.cooking_pot}/>"Mise"</span>
      <tabs.Tabs
        id="mode"
        aria-label="Mode"
        items={Mode.all}
        selected={@mode}
        on.select={@mode = value}
      >
        view label(choice) { {choice.label} }
      </tabs.Tabs>
      <div class="tools">
        <RecipeMenu on.new={start_recipe()}/>
        <ShareMenu on.print={print_recipe()}/>
      </div>
    </header>
    <main><tabs.Panel id="mode"><Workspace/></tabs.Panel></main>
    <toasts.ToastList/>
  </div>
}

view Workspace() {
  if @mode == :cook {
    <Preview/>
  } else if @is_phone {
    <Editor/>
  } else {
    <Panes panes={side_by_side}>
      view pane(index) {
        if index == 0 { <Editor/> } else { <Preview/> }
      }
    </Panes>
  }
}
