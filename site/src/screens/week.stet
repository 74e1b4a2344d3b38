// The screen where the week is played: today's scene, the phone and the two suitcases.
import ../rules/belonging { Belonging }
import ../rules/game { Game }
import ../rules/item { Owner }
import ../rules/suitcase { Slot }
import ../session
import ./luggage { Luggage }
import ./phone { Phone }
import ./stage { Stage, show_stage }

pub view Week(game: Game) {
  var owner = owner_in_play(game)
  var picked = slot_just_used(game)
  live turn = (game.weekday, game.phase)
  live fitting = fitted(game, @owner, @picked)

  // Each turn opens the suitcase that it's about, and brings its scene into view.
  task follow_the_turn {
    restart on @turn

    (@owner, @picked) = (owner_in_play(game), slot_just_used(game))
    show_stage()
  }

  fn see_yours() {
    (@owner, @picked) = (:you, none)
    Window.focus("tag")
  }

  <main class="week" class.choosing={game.allows(:go_without)}>
    <Stage game={game} fitting={@fitting} on.see_yours={see_yours()}/>
    <Phone game={game}/>
    <Luggage game={game} owner={edit @owner} picked={edit @picked}/>
  </main>
}

fn owner_in_play(game: Game) -> Owner {
  if game.phase is :ground_rules | :your_turn | :your_outcome {
    session.trip.stranger
  } else {
    :you
  }
}

fn slot_just_used(game: Game) -> Slot? {
  match game.phase {
    :your_outcome => game.theirs.slot_of((try game.your_scenes.last()?.thing).item)
    :their_outcome => game.yours.slot_of((try game.their_scenes.last()?.thing).item)
    else => none
  }
}

// You can only try on what you have with you, and could use.
fn fitted(game: Game, owner: Owner, picked: Slot?) -> Belonging? {
  slot = try picked
  thing = game.at_hand(slot)
  if thing.item.owner == owner and game.allows(:improvise(slot)) { thing } else { none }
}
