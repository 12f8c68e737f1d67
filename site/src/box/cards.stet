// The recipes that are kept in this browser.
import json { Json }
import ../markup/recipe { title_of }
import ../samples/samples

pub data Card { key id: Text, source: Text }
Card is Json

pub data RecipeBox { cards: List<Card>, last_opened: Text }
RecipeBox is Json

pub fn starter_box() -> RecipeBox {
  RecipeBox {
    cards: [
      Card { id: "cake", source: samples.cake },
      Card { id: "lasagna", source: samples.lasagna },
      Card { id: "pie", source: samples.pie },
    ],
    last_opened: "cake",
  }
}

pub fn Card.title(self) -> Text { title_of(@source) else "Untitled recipe" }

// A card that isn't there is added, since another tab may have deleted the one that's being
// written.
pub fn RecipeBox.put(edit self, card: Card) {
  claim @cards.has(card)
  claim every other in old @cards { other.id == card.id or @cards.has(other) }

  match @cards.find_where(it => it.id == card.id) {
    some(place) => @cards[place] = card
    none => @cards.push(card)
  }

  @last_opened = card.id
}

// Brings back a deleted card, and returns it as the box now has it.
pub fn RecipeBox.restore(edit self, deleted: Card) -> Card {
  claim @cards.has(result) and result.id == deleted.id
  claim result == deleted or (old @cards).has(result)

  // Nothing that's been written is lost.
  claim every card in old @cards { @cards.has(card) }

  @last_opened = deleted.id

  // Another tab may have gone on writing it, and then has the newer text.
  if @cards.first_where(it => it.id == deleted.id) is some(newer) { return newer }
  @cards.push(deleted)
  deleted
}
