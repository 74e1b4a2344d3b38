// The Other Person's Suitcase. The rules are in rules/, the words in story/, the drawings in art/
// and the views in screens/.
import notices { Notices }
import widgets/dialog
import widgets/toasts
import ./drafts
import ./journey { loses_a_week }
import ./screens/carousel { Carousel }
import ./screens/ending { Ending }
import ./screens/exchange { Exchange }
import ./screens/masthead { Masthead }
import ./screens/packing { Packing }
import ./screens/week { Week }
import ./session

// "Start over" only throws a week away once you've said that it may.
claim before session.start_over(_) { dialog.confirm returned true }

// No other button, now or later, can lose a week without a yes, even one that's over.
claim before session.save(seen, changed) {
  not loses_a_week(seen, changed) or dialog.confirm returned true
}

claim never uses Storage.set except [session.save, drafts.keep]

view Page() {
  <Notices status class="notices"/>
  if session.game is some(game) {
    if game.phase != :carousel { <Masthead game={game}/> }
    match game.phase {
      :carousel => <Carousel/>
      :exchange => <Exchange game={game}/>
      :ending => <Ending game={game}/>
      else => <Week key={session.trip} game={game}/>
    }
  } else {
    <Packing/>
  }
  <dialog.ConfirmDialog/>
  <toasts.ToastList/>
}
