// The bar along the top, with your week at a glance.
import icons { Icon }
import widgets/dialog
import ../rules/game { Game, repairs_in_kit, questions_a_day }
import ../session
import ./badges { Score }
import ./itinerary { Itinerary, Legend }

pub view Masthead(game: Game) {
  var is_helping = false

  action start_over() {
    skip if running

    seen = session.shown
    detail = "This week will be forgotten, and you’ll be back at your wardrobe."
    if await dialog.confirm(
      "Start over?",
      detail,
      accept: "Unpack everything",
      is_destructive: true,
    ) {
      session.start_over(seen)
    }
  }

  <header class="masthead">
    <h1>"The Other Person’s Suitcase"</h1>
    <Calendar game={game}/>
    <div class="tools">
      <button class="ghost small" on.click={@is_helping = true}>"How it works"</button>
      <button class="ghost small" on.click={start_over()}>"Start over"</button>
    </div>
  </header>
  if @is_helping { <Help on.close={@is_helping = false}/> }
}

view Calendar(game: Game) {
  <ol class="calendar" aria-label="Your week">
    for i, occasion in game.schedule.yours[..] + [game.schedule.big_day] key i {
      is_today = game.phase is not :ground_rules | :exchange | :ending
        and occasion.day == game.your_occasion().day
      <li title={occasion.title} aria-current={if is_today { "step" } else { "false" }}>
        <small>
          if occasion.day == :big_day { "Big day" } else { {occasion.day.label.first_bytes(3)} }
        </small>
        if game.your_scenes.get(i) is some(scene) {
          <span
            class="result verdict-{scene.verdict.name}"
            role="img"
            aria-label={scene.verdict.label}
          >
            match scene.verdict {
              :triumph => <Icon name={icons.star}/>
              :scrape => <Icon name={icons.check}/>
              :disaster => <Icon name={icons.cloud_rain}/>
            }
          </span>
        } else {
          <Score need={occasion.need} number={occasion.bar}/>
        }
      </li>
    }
  </ol>
}

view Help(on.close) {
  <dialog.Dialog aria-label="How it works" on.close={on.close()}>
    <h2 tabindex="-1" autofocus>"How it works"</h2>
    <ul class="help">
      <li>
        <strong>"Every occasion has a number. "</strong>
        "Match it for a triumph. Come within two, and you scrape by."
      </li>
      <li>
        <strong>"A story is worth one more, "</strong>
        "so ask about their things and explain your own. You can send {questions_a_day} questions a day, and answers are free. Every story gets a tag at the exchange, even if its item stays packed."
      </li>
      <li>
        <strong>"Damage stays. "</strong>
        "A stain takes two off dignity and gifts, and a tear, hole, rip or dent takes two off everything. Just having been worn takes one off dignity and gifts."
      </li>
      <li>
        <strong>"Your sewing kit is good for {repairs_in_kit} repairs, "</strong>
        "on their things or, on the big day, on yours. Each mends one mark, which you choose, and before an occasion the tag shows the rating that it would give. A mended mark only takes one off dignity and gifts."
      </li>
      <li>
        <strong>"Goodwill gets you a yes. "</strong>
        "It rises when they triumph or you lend something dear, and falls when they have a disaster or you take what matters without leave. Secrets come out at the exchange, where repairs are thanked."
      </li>
      <li>
        <strong>"A no stands until a yes lifts it. "</strong>
        "A no to a loan covers every use, and a no to giving a thing away or using it up covers only parting with it. Going against a no costs two if you own up, or four if you’re found out. You can ask again another day. A yes to a loan lifts the no for loans only, and any yes gives leave for just that day."
      </li>
      <li>
        <strong>"They always ask for your best, "</strong>"and never touch what you’ve forbidden."
      </li>
      <li>
        <strong>"You can suggest something else "</strong>
        "while they’re waiting for your answer. Pick it in your suitcase, and press “Suggest this instead”. If it rates as high as what they asked for, and isn’t forbidden, they ask for that, and you still have to say yes. Otherwise they say why not. It costs no question and no goodwill, you can make several, and it’s for that day alone. A no forbids it as usual, and they choose afresh."
      </li>
      <li>
        <strong>"What you do without a yes can leave a grievance. "</strong>
        "If a use that had no yes that day leaves any open mark, a dear thing of theirs costs 1 goodwill at the exchange, and a priceless one 2. If it’s used up or given away, that’s 3 or 6, and only that last use counts. Mended marks and ordinary things cost nothing. Owning up doesn’t remove a grievance, which comes on top of the other costs. Ask a thing’s story, and its tag will warn you."
      </li>
      <li>
        <strong>"At the exchange you can make amends, "</strong>
        "with one present for each grievance. Anything that came back with a gift rating will do, even if you had forbidden it. It’s worth that rating as it now is, plus one if it’s dear to you. That comes off its grievance, and any surplus is lost. You see what a present would do first, but it’s final, and you won’t have it on your big day."
      </li>
      <li>
        <strong>"You part with Sunday night’s goodwill, "</strong>
        "plus your repairs, less your secrets, less what’s left of every grievance. Only that total is kept within 0 to 10. The postcard follows it, and names your last present and the largest grievance that’s left."
      </li>
      <li>
        <strong>"Your week is saved as you go, "</strong>
        "and you’re asked before it’s thrown away, even once it’s over. If a save is damaged, the packing screen says so."
      </li>
    </ul>
    <div class="plan"><Legend dear_to="its owner"/><Itinerary trip={session.trip}/></div>
    <button class="primary" on.click={on.close()}>"Back to the week"</button>
  </dialog.Dialog>
}
