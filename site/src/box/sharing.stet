// Ways to take a recipe out of the page, and to open one that was sent as a link.
import browser
import codec
import icons { Icon }
import router
import widgets/menus { Menu, MenuItem }
import widgets/toasts
import ../desk
import ../preview/wording
import ./box

// The whole recipe is in the link's fragment, which a browser never sends to any server.
task open_shared_recipe {
  restart on router.fragment()

  fragment = router.fragment()
  packed = fragment.strip_prefix("recipe=") else return
  match unpack(packed) {
    some(source) => box.receive(source)
    none => toasts.show("That link’s recipe is cut short or damaged.", kind: :error)
  }

  router.replace("#")
}

// The closing word shows that a message didn't cut the link short, and drop the last steps.
fn pack(source: Str) -> Text { "{codec.base64_url(source)}~end" }

fn unpack(packed: Str) -> Text? {
  bytes = try codec.from_base64_exact(try packed.strip_suffix("~end"), codec.base64_url_safe)
  (try bytes.utf8()).replace("\r", "")
}

fn link() -> Text {
  "{window.location.href.cut('#').0}#recipe={pack(box.open_card.source)}"
}

fn shopping_list() -> Text {
  wording.shopping_list(desk.plan.ingredients, desk.unit_view, desk.weights)
}

action copy_text(text: Text, confirmation: Text) {
  queue if running

  if await Clipboard.write(text) {
    toasts.show(confirmation, kind: :success)
  } else {
    toasts.show("This browser wouldn’t copy it.", kind: :error)
  }
}

fn download() {
  Files.download(File([box.open_card.source], "{box.open_card.title()}.txt"))
}

pub view ShareMenu(on.print) {
  <Menu class="ghost" aria-label="Share">
    view label() {
      <Icon name={icons.share_2}/><span class="wide-only">"Share"</span>
    }
    <MenuItem on.click={copy_text(link(), "The link is copied.")}>
      <Icon name={icons.link}/>"Copy a link"
    </MenuItem>
    <MenuItem on.click={copy_text(shopping_list(), "The list is copied.")}>
      <Icon name={icons.shopping_basket}/>"Copy the ingredient list"
    </MenuItem>
    <MenuItem on.click={download()}><Icon name={icons.download}/>"Download the text"</MenuItem>
    <MenuItem on.click={on.print()}><Icon name={icons.printer}/>"Print"</MenuItem>
  </Menu>
}
