import test_tabs { BrowserTab, css, open_tab, wait }
import ./sample_weeks { facing }
import ./traveling {
  arrive_in, latest_message, monday_in, open_at, pick, reply, request, save_elsewhere, saved_in,
  show,
}

with test_tabs

// Ottoline needs dignity, and is asking for the suit.
fn asked_for_the_suit() -> BrowserTab {
  tab = monday_in("Skarvøy")
  tab.click("Go empty-handed")
  reply(tab, "Tell Ottoline how it went")
  wait(10s)
  tab
}

test "messages arrive one at a time, and are all there after a reload" {
  tab = monday_in("St Orran")
  expect tab.count(css(".bubble p")) == 0 and tab.count(css(".typing")) == 1
  wait(900ms)
  expect tab.texts(css(".bubble.you p"))
    == ["I think I’ve got yours. Is there supposed to be a framed moth?"]
  expect tab.count(css(".bubble p")) == 2
  tab.reload()
  expect tab.count(css(".bubble p")) == 5 and tab.count(css(".typing")) == 0
}

test "a no forbids the item, and the stranger asks for the next best" {
  tab = asked_for_the_suit()
  expect request(tab)
    == "Ottoline wants your good suit. 5 against 4: a triumph. It would come back worn, which takes one off dignity and gifts."
  tab.double_click("No, not that")
  expect tab.count(css(".ban")) == 1 and tab.count(css("[data-pocket=suit] .ban")) == 1
  expect tab.texts(css(".tag h3")) == ["Wind-up watch"]
  reply(tab, "Yes, take it")
  expect tab.texts(css("[data-pocket=watch] .stamp")) == ["Worn"]
  expect tab.count(css("[data-pocket=suit] .stamp")) == 0

  // That's one for the triumph, and one because the watch is dear to you.
  expect tab.is_visible("Goodwill 6") and tab.count(css(".hearts .full")) == 6
  expect latest_message(tab).starts_with("Front page, darling")
  expect tab.count(css(".bubble [data-item=watch]")) == 1
}

test "with everything forbidden, the stranger goes without" {
  tab = arrive_in("Skarvøy")
  tab.click("Your suitcase")
  for slot in 1..=12 {
    tab.click(css(".pocket:nth-child({slot})"))
    tab.click("Forbid it")
  }

  tab.click("Start the week")
  tab.click("Go empty-handed")
  wait(30s)
  reply(tab, "Tell Ottoline how it went")
  reply(tab, "Wish Ottoline luck")
  expect tab.texts(css(".stage .stamp")) == ["A disaster"] and tab.count(css(".pocket .stamp")) == 0
  expect tab.is_visible("Goodwill 3")
}

test "you can tell a story in your own words, and a blank one isn't sent" {
  tab = asked_for_the_suit()
  tab.click("Tell its story (+1)")
  tab.type(css("textarea"), "  ")
  expect tab.is_disabled("Send")
  tab.type(css("textarea"), "I was <b>born</b> in it.")

  // The draft outlasts other messages.
  pick(tab, "bear")
  tab.click("Forbid it")
  reply(tab, "Send")
  pick(tab, "suit")
  expect tab.texts(css(".tag blockquote")) == ["I was <b>born</b> in it."]
  expect request(tab).contains("6 against 4") and not tab.is_visible("Tell its story (+1)")
}

test "a half-written story isn't sent about some other item" {
  tab = asked_for_the_suit()
  tab.click("Tell its story (+1)")
  tab.type(css("textarea"), "The suit is")
  tab.click("Forbid it")
  reply(tab, "Tell its story (+1)")
  expect tab.value(css("textarea")).starts_with("It was my dad’s.")
}

test "a half-written story is still there after a reload" {
  tab = asked_for_the_suit()
  tab.click("Tell its story (+1)")
  tab.type(css("textarea"), "The suit is")
  tab.reload()
  tab.click("Tell its story (+1)")
  expect tab.value(css("textarea")) == "The suit is"
}

type Interruption = reload | new_tab | change_of_mind | look_away | read_the_help | missed_save

// Leaves Ottoline asking for the suit again, and returns the tab to go on in.
fn interrupt(tab: BrowserTab, how: Interruption) -> BrowserTab {
  match how {
    :reload => tab.reload()
    :new_tab => {
      tab.close()
      return open_tab("/")
    }
    :change_of_mind => {
      tab.click("Your suitcase")
      pick(tab, "suit")
      tab.click("Forbid it")
      tab.click("Allow it")
    }
    :look_away => tab.click("Ottoline’s suitcase")
    :read_the_help => {
      tab.click("How it works")
      tab.press("escape")
    }
    :missed_save => {
      var week = saved_in(tab) else panic("the week was saved")
      week.play(:forbid(0))
      week.play(:allow(0))
      save_elsewhere(tab, week)
      reply(tab, "Send")
    }
  }

  tab
}

test "whatever two things interrupt a story, its words are kept until it's sent" {
  set_time_limit(120s)
  var tab = open_at(facing(:skarvoy, "Meeting the press"))
  tab.click("Tell its story (+1)")
  tab.type(css("textarea"), "It’s my own.")
  for _ in 0..2 {
    tab = interrupt(tab, Interruption.all[each(0..Interruption.all.size)])
    wait(10s)
    if tab.count(css("textarea")) == 0 { tab.click("Tell its story (+1)") }
    expect tab.value(css("textarea")) == "It’s my own."
  }
}

test "a draft is forgotten once it's sent or given up" {
  week = facing(:skarvoy, "Meeting the press")
  tab = open_at(week)
  tab.click("Tell its story (+1)")
  tab.type(css("textarea"), "It’s my own.")
  tab.click(each("Send", "Never mind"))
  show(tab, week)
  tab.click("Tell its story (+1)")
  expect tab.value(css("textarea")).starts_with("Bought for a funeral.")
}

test "sending a thing's story from one tab drops its draft in every tab" {
  week = facing(:skarvoy, "Meeting the press")
  (tab, other) = (open_at(week), open_tab("/"))
  for each in [tab, other] { each.click("Tell its story (+1)") }
  other.type(css("textarea"), "It’s my own.")
  tab.click("Send")
  expect other.count(css("textarea")) == 0
  show(other, week)
  other.click("Tell its story (+1)")
  expect other.value(css("textarea")).starts_with("Bought for a funeral.")
}

test "owning up costs what the phone says it will" {
  tab = monday_in("Skarvøy")
  pick(tab, "cape")
  tab.click("Use it without asking")
  expect tab.is_visible("Owning up costs 1 goodwill now. Keeping quiet costs 3 at the exchange.")
  reply(tab, "Own up")
  expect tab.is_visible("Goodwill 3")
}

test "two tabs play the same week, and a ban in one holds in the other" {
  tab = asked_for_the_suit()
  other = open_tab("/")
  other.click("Forbid it")
  reply(tab, "Yes, take it")
  wait(10s)
  for each in [tab, other] {
    expect each.count(css("[data-pocket=suit] .stamp")) == 0
    expect each.texts(css("[data-pocket=watch] .stamp")) == ["Worn"]
  }
}

test "pressing the tag's ban twice doesn't forbid the next best as well" {
  tab = asked_for_the_suit()
  tab.click("Forbid it")
  expect tab.texts(css(".tag h3")) == ["Good suit"] and tab.is_visible("Allow it")
  expect request(tab).starts_with("Ottoline wants your wind-up watch.")
}
