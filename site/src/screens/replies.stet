// What you can say next, at the bottom of the phone.
import ../drafts
import ../rules/game { Game, week_length }
import ../rules/item { Item }
import ../rules/manners { Offense }
import ../rules/moves { Move }
import ../rules/suitcase { Slot }
import ../session
import ../story/forecast
import ../story/provenance { provenance }
import ../story/trips { first_name }

const longest_story = 200

// The replies wait while the stranger is typing, so that a double click can't answer two questions.
pub view Replies(game: Game, is_waiting: Bool) {
  name = first_name(session.trip.stranger)

  <fieldset
    class="replies"
    id="replies"
    aria-label="Your reply"
    tabindex="-1"
    disabled={is_waiting}
  >
    match game.phase {
      :your_turn => <p>"{game.questions_left.with_noun("question", "questions")} left today"</p>
      :your_outcome => <Report name={name} offense={game.offense}/>
      :their_turn => if game.wanted() is some(slot) {
        thing = game.yours.things[slot]
        <YesOrNo
          key={slot}
          slot={slot}
          thing={thing.item}
          offer={forecast.offer(game, slot)}
          is_explained={thing.is_explained}
        />
      } else {
        <Reply move={:wish_luck}>"Wish {name} luck"</Reply>
      }
      :their_outcome => <Reply move={:say_goodnight}>
        if game.weekday == week_length - 1 { "Go and swap suitcases" } else { "Say goodnight" }
      </Reply>
      else => {}
    }
  </fieldset>
}

// These two leave the turn unfinished and disable the button that was pressed, so the focus moves
// to the box around it. After any other reply, the next scene takes the focus.
fn send(move: Move) {
  session.play(move)
  if move is :forbid(_) | :explain(_, _) { Window.focus("replies") }
}

view Reply(move: Move, is_main: Bool = true, children: view()) {
  <button class.primary={is_main} on.click={send(move)}>children()</button>
}

view Report(name: Str, offense: Offense?) {
  if offense is some(wrong) {
    <Reply move={:tell_all}>"Own up"</Reply>
    <Reply move={:keep_quiet} is_main={false}>"Keep quiet"</Reply>
    <p>
      if wrong.if_told == 0 {
        "Owning up costs nothing. "
      } else {
        "Owning up costs {wrong.if_told} goodwill now. "
      }
      "Keeping quiet costs {wrong.if_hidden} at the exchange."
    </p>
  } else {
    <Reply move={:tell_all}>"Tell {name} how it went"</Reply>
  }
}

// The thread may have moved on to other things, so the offer says what the yes is to.
view YesOrNo(slot: Slot, thing: Item, offer: Str, is_explained: Bool) {
  var is_writing = false

  // In a tab that's out of date the story isn't sent, so its draft has to stay.
  fn tell(words: Text) {
    send(:explain(slot, words))
    if session.game is some(game) and game.yours.things[slot].is_explained {
      drafts.keep(thing, none)
    }
  }

  fn give_up() {
    @is_writing = false
    drafts.keep(thing, none)
  }

  if @is_writing and not is_explained {
    <StoryForm thing={thing} on.send={tell(value)} on.cancel={give_up()}/>
  } else {
    if not is_explained {
      <button class="wide" on.click={@is_writing = true}>"Tell its story (+1)"</button>
    }
    <p class="offer">{offer}</p>
    <Reply move={:lend(slot)}>"Yes, take it"</Reply>
    <Reply move={:forbid(slot)} is_main={false}>"No, not that"</Reply>
  }
}

view StoryForm(thing: Item, on.send: Text, on.cancel) {
  var words: Text = drafts.about(thing) else provenance(thing)

  <form on.submit={on.send(@words)}>
    <label class="wide">
      "The story of your {thing.noun}"
      <textarea
        autofocus
        maxlength={longest_story}
        value={edit @words}
        on.input={drafts.keep(thing, value)}
      ></textarea>
      <small>"Send this, or write your own."</small>
    </label>
    <button class="primary" disabled={@words.is_blank()}>"Send"</button>
    <button type="button" on.click={on.cancel()}>"Never mind"</button>
  </form>
}
