// Draws any item.
import ../rules/item { Item }
import ./pen { Inked }
import ./wardrobe { Wardrobe }

pub view ItemPicture(item: Item) {
  <svg class="thing" viewBox="0 0 100 100" aria-hidden="true" data-item={item.name}>
    <Inked><Wardrobe item={item}/></Inked>
  </svg>
}
