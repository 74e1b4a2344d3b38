import test_tabs { BrowserTab, css }
import ../journey { Journey }
import ./sample_weeks {
  departure, game_of, give, help_yourself, packing_list, play, play_to, play_to_the_end, play_until,
  with_the_ring_gone, with_two_of_beas, with_two_secrets,
}
import ./traveling { latest_message, open_at, open_saved, pick, ratings, saved_in, whole_week }

with test_tabs

// exchange.tests works out what happens in this week.
test "the big day uses your things as they came back, and the ending looks back on it all" {
  set_time_limit(120s)
  tab = whole_week()
  tab.click("Take what’s left to your big day")
  expect latest_message(tab).starts_with("Your turn, darling.")

  // The ban kept the suit as it was. The overcoat, the tie, the brogues and the watch have
  // suffered.
  expect ratings(tab) == "0 5 1 2 1 1 4 1 3 0"
  pick(tab, "tie")
  expect tab.is_visible("1 repair left")
  tab.click("Mend Sunday’s wine stain → Dignity 2")
  expect ratings(tab) == "0 5 1 2 2 1 4 1 3 0"
  pick(tab, "brogues")
  expect tab.count(css(".repairs button")) == 0
  pick(tab, "suit")
  tab.click("Use it")
  tab.reload()

  expect tab.texts(css(".stage .stamp")) == ["A triumph"]
  expect tab.texts(css(".postcard .message p"))[0].starts_with("Dear fellow traveler.")
  expect tab.is_visible("P.S. I still think about your one-eyed bear.")
  expect tab.texts(css(".album h2 small")) == ["5 triumphs out of 8", "6 triumphs out of 7"]
  expect tab.texts(css(".album figure .stamp"))[..3] == ["A triumph", "Scraped by", "A triumph"]

  // Each picture of the cape has the damage that it had by then.
  expect tab.count(css("figure:nth-of-type(1) [data-item=cape] .mark")) == 1
  expect tab.count(css("figure:nth-of-type(5) [data-item=cape] .mark")) == 2

  tab.click("The luggage tags")
  expect tab.texts(css("[data-tag=suit] strong")) == ["Worn by you on the big day."]
  tab.click("Copy the story")
  expect (try tab.copied()).contains(
    "- The open ferry. Sank into the fur cape like a tsar. A triumph.\n"
  )
  tab.click("Lose another suitcase")
  tab.click("Yes, pack again")
  expect tab.is_visible("0 of 12") and tab.is_visible("Your week in Santa Ilda")
}

test "losing another suitcase asks first, and a no keeps the album" {
  var week = departure(:santa_ilda)
  play_to_the_end(edit week)
  tab = open_at(week)
  tab.click("Lose another suitcase")
  expect saved_in(tab) == week
  expect tab.has_text(css("dialog"), "This week’s album and stories will go")
  if each(true, false) { tab.click("Cancel") } else { tab.press("escape") }
  expect saved_in(tab) == week and tab.count(css(".album figure")) == 15
  tab.reload()
  expect tab.count(css(".album figure")) == 15

  tab.click("Lose another suitcase")
  tab.click("Yes, pack again")
  expect tab.is_visible("0 of 12") and tab.is_visible("Your week in St Orran")
}

fn open_at_the_end(take week: Journey) -> BrowserTab {
  var finished = week
  play_to_the_end(edit finished)
  open_at(finished)
}

// The postcard's paragraphs, down to the signature.
fn postcard(tab: BrowserTab) -> List<Text> {
  tab.texts(css(".postcard .message p")).filter(line => not line.starts_with("P.S."))
}

fn copied_grievances(tab: BrowserTab) -> List<Text> {
  tab.click("Copy the story")
  story = tab.copied() else panic("it was copied")
  (story.cut_text("Grievances at the exchange:\n").1 else "").lines().map(line => Text(line))
}

const sore_about_the_ring =
  "i’m still not over what happened to my ring in a box, if i’m honest. working on it"

// The page saved this before there were grievances, and its goodwill was 10.
const old_save = """
  \{"trip":"santa_ilda",
  "packed":["overcoat","suit","jumper","scarf","tie","watch","whisky","bear","kite","floss","novel","ukulele"],
  "is_checked_in":true,"moves":["take_last_bag",\{"forbid":7},"begin_week",
  "go_without","tell_all",\{"lend":1},"say_goodnight",
  "go_without","tell_all",\{"lend":0},"say_goodnight",
  \{"improvise":4},"tell_all",\{"lend":5},"say_goodnight",
  "go_without","tell_all",\{"lend":8},"say_goodnight",
  "go_without","tell_all",\{"lend":0},"say_goodnight",
  "go_without","tell_all",\{"lend":1},"say_goodnight",
  "go_without","tell_all",\{"lend":11},"say_goodnight",
  "part_ways","go_without"]}
  """

test "with no present, the cordial postcard names the ring, and an older save opens with it too" {
  tab = open_at_the_end(with_the_ring_gone())
  expect postcard(tab) == [farewells.postcard(:dev, :cordial), sore_about_the_ring, "— Dev"]
  expect copied_grievances(tab) == ["- The ring in a box: given away on Wednesday (−6)."]

  older = open_saved(old_save, browser: "another")
  expect older.texts(css(".postcard")) == tab.texts(css(".postcard"))
  expect older.is_visible("Goodwill 4")
}

test "the friends' postcard and the copied story name the ukulele and the ring" {
  var week = with_the_ring_gone()
  give(edit week, :ukulele, :ring)
  tab = open_at_the_end(week)
  expect postcard(tab) == [
    farewells.postcard(:dev, :friends),
    "thanks again for the present. your ukulele got a whole shelf",
    sore_about_the_ring,
    "— Dev",
  ]
  expect copied_grievances(tab) == [
    "- The ring in a box: given away on Wednesday (−6). I gave my ukulele as a present. The grievance has 2 left.",
  ]
}

test "the frosty postcard names the last present, and no grievance once they're all settled" {
  var week = with_two_secrets()
  give(edit week, :tie, :pickle)
  give(edit week, :bear, :ring)
  tab = open_at_the_end(week)
  expect postcard(tab) == [
    farewells.postcard(:dev, :frosty),
    "thanks again for the present. your one-eyed bear got a whole shelf",
    "— Dev",
  ]
  expect copied_grievances(tab) == [
    "- The ring in a box: given away on Wednesday (−6). I gave my one-eyed bear as a present. It’s settled.",
    "- The lime pickle: given away on Saturday (−3). I gave my silk tie as a present. It’s settled.",
  ]
}

// The ring comes before the pickle in Dev's suitcase, and the notebook before the moth in Bea's.
test "the postcard goes by what's left of each grievance, and in a tie by the suitcase's order" {
  var tied = with_two_secrets(), lessened = with_two_secrets()
  give(edit tied, :tie, :ring)
  give(edit lessened, :whisky, :ring)
  (week, named) = each((tied, "ring"), (lessened, "pickle"), (with_two_of_beas(), "framed moth"))
  lines = postcard(open_at_the_end(week))
  expect lines[lines.size - 2].contains(named)
}

test "with no grievances, the postcard and the copied story say nothing of any" {
  tab = open_at_the_end(departure(:santa_ilda))
  expect postcard(tab) == [farewells.postcard(:dev, :friends), "— Dev"]
  expect copied_grievances(tab) == [] and not (try tab.copied()).contains("rievance")
}

fn postscripts(take week: Journey) -> List<Text> {
  open_at_the_end(week).texts(css(".postcard .message p")).filter(line => line.starts_with("P.S."))
}

test "the P.S. names the ukulele, or the overcoat once the ukulele is Dev's" {
  var week = with_the_ring_gone()
  expect postscripts(week) == ["P.S. I still think about your ukulele."]
  give(edit week, :ukulele, :ring)
  expect postscripts(week) == ["P.S. I still think about your wool overcoat."]
}

test "the P.S. passes over every present, and not just the last" {
  var week = with_two_secrets()
  give(edit week, :ukulele, :ring)
  give(edit week, :tie, :pickle)
  expect postscripts(week) == ["P.S. I still think about your wool overcoat."]
}

test "there's no P.S. if the only thing that brought a triumph became a present" {
  var week = departure(:santa_ilda)
  for slot in 0..packing_list.size { play(edit week, :forbid(slot)) }
  help_yourself(edit week, "The mayor’s birthday", :ring)
  play_until(edit week, "The question")
  play(edit week, :allow(try game_of(week).yours.slot_of(:ukulele)))
  play_to(edit week, :exchange)
  expect postscripts(week) == ["P.S. I still think about your ukulele."]
  give(edit week, :ukulele, :ring)
  expect postscripts(week) == []
}
