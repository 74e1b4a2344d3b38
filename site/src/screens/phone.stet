// The conversation with the stranger.
import ../art/snapshot { Photo, Portrait }
import ../rules/game { Game }
import ../session
import ../story/thread { Message }
import ../story/trips
import ./goodwill { Hearts, mood }
import ./replies { Replies }

const typing_time = 800ms

pub view Phone(game: Game) {
  live stranger = session.trip.stranger
  live all = thread.messages(game.log, @stranger)

  // After a reload the conversation is already there. Only the introductions are typed out afresh.
  var delivered = if game.log == [:introduced] {
    0
  } else {
    thread.messages(game.log, session.trip.stranger).size
  }

  live is_typing = @delivered < @all.size

  task deliver {
    restart on @all.size

    while @all.get(@delivered) is some(next) {
      if next.sender == :stranger { await sleep(typing_time) }
      @delivered += 1
    }
  }

  <section class="phone owner-{@stranger.name}" id="phone" aria-label="Messages">
    <header>
      <Portrait who={@stranger} mood={mood(game.goodwill)}/>
      <div>
        <h2>{trips.full_name(@stranger)}</h2>
        <Hearts goodwill={game.goodwill}/>
      </div>
    </header>
    <div class="thread" role="log" tabindex="0" aria-label="Conversation" follow={@all.size}>
      for i, message in @all[..min(@delivered, @all.size)] key i { <Bubble message={message}/> }
      if @is_typing {
        <p class="bubble stranger typing" aria-hidden="true"><i></i><i></i><i></i></p>
      }
    </div>
    <Replies game={game} is_waiting={@is_typing}/>
  </section>
}

view Bubble(message: Message) {
  stranger = session.trip.stranger

  <div class="bubble {message.sender.name}">
    if message.sender != :note {
      <span class="sr-only">
        "{trips.first_name(if message.sender == :you { :you } else { stranger })}: "
      </span>
    }
    if message.photo is some(scene) {
      <Photo trip={session.trip} who={stranger} scene={scene}/>
    }
    <p>{message.text}</p>
  </div>
}
