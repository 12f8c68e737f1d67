// Saves the recipes, and knows which one is open in this tab.
import page
import storage
import widgets/toasts
import ./cards as kept { Card, starter_box }

live saved = storage.slot("recipes", starter_box(), on.outside_change: catch_up())
pub live cards = @saved.value.cards

// This tab has its own copy, so a failed save or another tab's delete never takes away its text.
pub var open_card = first_choice(@saved.value.last_opened)

fn first_choice(id: Str) -> Card {
  @cards.first_where(card => card.id == id) else @cards.first() else blank_card()
}

// A blank card isn't saved until something is written on it.
pub fn blank_card() -> Card { Card { id: page.uuid(), source: "" } }

fn catch_up() {
  if @cards.first_where(it => it.id == @open_card.id) is some(card) { @open_card = card }
}

pub fn open(card: Card) {
  @open_card = card
  @saved.change(it => it.last_opened = copy card.id)
}

pub fn write(source: Str) { keep(Card { id: @open_card.id, source }) }

// A recipe that's already in the box is opened, and not added again.
pub fn receive(source: Str) {
  keep(@cards.first_where(card => card.source == source) else Card { id: page.uuid(), source })
}

fn keep(card: Card) {
  @open_card = card
  @saved.change(it => it.put(card))
}

pub action delete_open_card() {
  overlap if running

  deleted = copy @open_card
  @saved.change(it => it.cards.retain(card => card.id != deleted.id))
  @open_card = first_choice("")
  if await toasts.show_with_button("Deleted “{deleted.title()}”.", "Undo") {
    @open_card = @saved.change(it => it.restore(deleted))
  }
}
