// Turns the game's log into the conversation on your phone.
import ../rules/belonging { Belonging }
import ../rules/item { Item, Need, Owner }
import ../rules/manners { Offense }
import ../rules/moves { Event, Scene }
import ../rules/occasion { Occasion }
import ../rules/suitcase { Objection }
import ./provenance { provenance }
import ./tags
import ./voices { Line }

// A note is from neither of you, like the heading of a day.
pub type Sender = you | stranger | note
pub data Message { sender: Sender, text: Text, photo: Scene? = none }

type Thread { stranger: Owner, messages: List<Message> = [], lines_said: List<Line> = [] }

pub fn messages(log: [Event], stranger: Owner) -> List<Message> {
  var thread = Thread { stranger }
  for event in log { thread.add(event) }
  thread.messages
}

fn Thread.add(edit self, event: Event) {
  match event {
    :introduced => @introduce()
    :day_began(day) => {
      @post(:note, day.label)
      if day == :big_day { @reply(:good_luck) }
    }
    :asked_about(thing) => {
      @post(:you, "What’s the story with the {thing.noun}?")
      @post(:stranger, provenance(thing))
    }
    :asked_permission(thing, need, is_granted) =>
      @trade(question(thing, need), answer_line(thing, need, is_granted))
    :you_mended(thing) => @post(:note, "You mended the {thing.noun}.")
    :told(scene, offense) => @tell(scene, offense)
    :kept_quiet => @trade("Quiet day here. Nothing to report!", :unsuspecting)
    :forbade(thing) => @trade("Not the {thing.noun}, please.", :noted(thing.noun))
    :allowed(thing) =>
      @trade("On second thought, you can use the {thing.noun}.", :relieved(thing.noun))
    :they_face(occasion) => @post(:stranger, occasion.setup)
    :they_propose(thing, occasion) => @propose(thing, occasion)
    :suggested(thing, need, objection) =>
      @trade("How about the {thing.noun} instead?", opinion(thing.noun, need, objection))
    :explained(_, words) => @trade(words, :touched)
    :lent(thing) => @post(:you, "Yes, take the {thing.noun}. Good luck!")
    :wished_luck => @post(:you, "I’m sorry. Good luck!")
    :they_report(scene) => @report(scene)
    :they_mended(thing) => @reply(:mended(thing.noun))
  }
}

fn Thread.post(edit self, sender: Sender, text: Str) { @messages.push(Message { sender, text }) }

// Each time that a kind of line comes up, the stranger moves on to its next wording.
fn Thread.wording(edit self, line: Line) -> Text {
  turn = @lines_said.count(said => said == kind_of(line))
  @lines_said.push(kind_of(line))
  voices.say(@stranger, line, turn)
}

table kind_of(line: Line) -> Line {
  :noted(_)        => :noted("")
  :may_i_borrow(_) => :may_i_borrow("")
  :may_i_use_up(_) => :may_i_use_up("")
  :may_i_give(_)   => :may_i_give("")
  :good_idea(_)    => :good_idea("")
  :no_use(_, _)    => :no_use("", :gift)
  :second_best(_)  => :second_best("")
  else             => line
}

fn Thread.reply(edit self, line: Line) {
  text = @wording(line)
  @post(:stranger, text)
}

fn Thread.trade(edit self, yours: Str, theirs: Line) {
  @post(:you, yours)
  @reply(theirs)
}

fn Thread.introduce(edit self) {
  @reply(:hello)
  @trade(
    "I think I’ve got yours. Is there supposed to be a {oddity(@stranger).noun}?",
    :predicament,
  )
  @reply(:any_rules)
}

// The thing in their suitcase that tells you it isn't yours.
pub table oddity(stranger: Owner) -> Item {
  :ottoline => :helmet
  :dev      => :chicken
  else      => :specimen
}

fn question(thing: Item, need: Need) -> Text {
  match thing.fate(need) {
    :given_away => "Could I give away your {thing.noun}?"
    :used_up => "I need {need.phrase}. Could I use up your {thing.noun}?"
    else => "I need {need.phrase}. Could I borrow your {thing.noun}?"
  }
}

fn answer_line(thing: Item, need: Need, is_granted: Bool) -> Line {
  if is_granted {
    return if thing.is_precious() { :yes_though_dear } else { :yes }
  }

  if manners.goodwill_needed(thing, need) is none { :not_ever } else { :not_yet }
}

table opinion(noun: Str, need: Need, objection: Objection?) -> Line {
  _ | _ | none               => :good_idea(noun)
  _ | _ | some(:no_use)      => :no_use(noun, need)
  _ | _ | some(:forbidden)   => :you_forbade(noun)
  _ | _ | some(:second_best) => :second_best(noun)
}

fn Thread.tell(edit self, scene: Scene, offense: Offense?) {
  @post(:you, "{tags.method(scene)} {scene.verdict.label}.")
  if tags.aftermath(scene) is some(harm) { @post(:you, harm) }
  @reply(if offense is some(wrong) { :hurt(wrong) } else { :heard(scene.verdict) })
}

fn Thread.propose(edit self, wanted: Belonging?, occasion: Occasion) {
  thing = wanted else return @reply(:nothing_left)
  noun = thing.item.noun
  plea = @wording(match thing.item.fate(occasion.need) {
    :given_away => :may_i_give(noun)
    :used_up => :may_i_use_up(noun)
    else => :may_i_borrow(noun)
  })

  @post(:stranger, tags.led_by(occasion.other_recipient_of(thing.item)?.preamble, plea))
  if not thing.is_explained { @reply(:curious) }
}

fn Thread.report(edit self, scene: Scene) {
  caption = in_voice(@stranger, tags.method(scene))
  @messages.push(Message { sender: :stranger, text: caption, photo: scene })
  @post(:stranger, scene.occasion.outcome(scene.verdict))
  if tags.aftermath(scene) is some(harm) { @post(:note, harm) }
}

// Dev doesn't use capitals unless he's shouting.
fn in_voice(stranger: Owner, text: Str) -> Text {
  if stranger == :dev { text.lower_ascii() } else { text }
}
