// The stories that you've begun to write and haven't sent, which are saved as you type.
import json { Json }
import storage
import ./rules/item { Item }

data Drafts { by_item: Map<Text, Text> = Map() }
Drafts is Json

live saved = storage.slot("drafts", Drafts {})

pub fn about(thing: Item) -> Text? { @saved.value.by_item.get(thing.name) }

// With none, the draft is forgotten.
pub fn keep(thing: Item, words: Text?) {
  @saved.change(it => {
    if words is some(typed) {
      it.by_item[thing.name] = typed
    } else {
      _ = it.by_item.swap_remove(thing.name)
    }
  })
}
