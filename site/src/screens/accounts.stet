// What became of everything in both suitcases, with a tag on whatever has a story. It's shown at
// the exchange and at the ending.
import ../art/things { ItemPicture }
import ../rules/belonging { Belonging }
import ../rules/game { Game }
import ../rules/item { Status }
import ../rules/moves { Event }
import ../rules/suitcase { Suitcase }
import ../session
import ../story/tags
import ../story/trips { first_name }
import ./badges { StatusBadge }
import ./history { History }

pub view Accounts(game: Game) {
  <Account title="Your suitcase" bag={game.yours} log={game.log}/>
  <Account title="{first_name(session.trip.stranger)}’s suitcase" bag={game.theirs} log={game.log}/>
}

fn has_tag(thing: Belonging) -> Bool { thing.status() != :packed or thing.is_explained }

view Account(title: Str, bag: Suitcase, log: [Event]) {
  untouched = bag.things.filter(thing => not has_tag(thing))

  <section class="account" aria-label={title}>
    <header>
      <h2>{title}</h2>
      for status in Status.all {
        <span class="tally"><b>"{bag.count(status)} "</b><StatusBadge status={status}/></span>
      }
    </header>
    <div class="tags">
      for thing in bag.things key thing.item {
        if has_tag(thing) {
          <StoryTag thing={thing} words={tags.explanation(thing, log)}/>
        }
      }
    </div>
    if not untouched.is_empty() {
      <ul class="untouched" aria-label="Still packed">
        for thing in untouched key thing.item {
          <li><ItemPicture item={thing.item}/><span class="noun">{thing.item.label()}</span></li>
        }
      </ul>
    }
  </section>
}

view StoryTag(thing: Belonging, words: Text?) {
  <article class="tag" class.gone={thing.is_gone()} data-tag={thing.item.name}>
    <header>
      <ItemPicture item={thing.item} marks={thing.marks()}/>
      <div><h3>{thing.item.label()}</h3><StatusBadge status={thing.status()}/></div>
    </header>
    if words is some(said) { <blockquote>{said}</blockquote> }
    <History thing={thing}/>
  </article>
}
