import icons { Icon }
import widgets/menus { Menu, MenuItem, RadioItem }
import ./box

pub view RecipeMenu(on.new) {
  <Menu class="ghost" aria-label="Recipes">
    view label() {
      <Icon name={icons.book_open}/><span class="wide-only">"Recipes"</span>
    }
    for card in box.cards {
      <RadioItem checked={card.id == box.open_card.id} on.click={box.open(card)}>
        {card.title()}
      </RadioItem>
    }
    <hr/>
    <MenuItem on.click={on.new()}><Icon name={icons.plus}/>"New recipe"</MenuItem>
    <MenuItem on.click={box.delete_open_card()}>
      <Icon name={icons.trash_2}/>"Delete this recipe"
    </MenuItem>
  </Menu>
}
