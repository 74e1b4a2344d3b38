// All that has happened to a thing, as its tag lists it in the week and afterward.
import ../rules/belonging { Belonging }
import ../session
import ../story/tags

pub view History(thing: Belonging) {
  if thing.status() == :packed { return }
  <ol class="history">
    for i, chapter in tags.chapters(thing, session.trip) key i {
      <li><strong>"{chapter.heading}. "</strong>{chapter.story}</li>
    }
  </ol>
}
