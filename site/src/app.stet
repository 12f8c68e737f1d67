import icons { Icon }
import extra/panes { Pane, Panes }
import widgets/toasts
import ./box/box
import ./box/menu { RecipeMenu }
import ./box/sharing { ShareMenu }
import ./desk
import ./editor/editor { Editor }
import ./preview/preview { Preview }

const layout = [
  Pane { label: "Editor", size: 440, least: 280 },
  Pane { label: "Preview", least: 360 },
]

fn start_recipe() {
  box.open(box.blank_card())
  Window.focus("source")
}

view Page() {
  <div class="app" on.keydown.escape={desk.choose_nothing()}>
    <header class="bar">
      <span class="logo"><Icon name={icons.cooking_pot}/>"Mise"</span>
      <RecipeMenu on.new={start_recipe()}/>
      <ShareMenu on.print={Window.print()}/>
    </header>
    <main>
      <Panes panes={layout}>
        view pane(index) {
          if index == 0 {
            <Editor/>
          } else {
            <Preview/>
          }
        }
      </Panes>
    </main>
    <toasts.ToastList/>
  </div>
}
