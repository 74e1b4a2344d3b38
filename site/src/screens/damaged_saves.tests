import json
import test_tabs { BrowserTab, css, open_blank_tab }
import ./saves { facing }

with test_tabs

fn load(tab: BrowserTab, saved: Str?) {
  tab.store(:local, "suitcase", saved, is_heard: false)
  tab.visit("/")
}

fn has_notice(tab: BrowserTab) -> Bool {
  tab.has_text(css("main"), "Your saved week couldn’t be read or played")
}

test "a damaged save gets a notice at packing, until something new is saved" {
  sound = json.encode(facing(:skarvoy, "The swan"))
  half: Text = sound.first_bytes(sound.size / 2)
  (damaged, kept) = if each(true, false) {
    (half, 0)
  } else {
    (sound.replace(`"suit"`, `"overcoat"`), 11)
  }

  tab = open_blank_tab()
  load(tab, damaged)
  expect has_notice(tab) and tab.is_visible("{kept} of 12")
  tab.reload()
  expect has_notice(tab) and tab.stored(:local, "suitcase") == damaged
  tab.click(css(".shelved[data-item=socks]"))
  tab.reload()
  expect not has_notice(tab) and tab.is_visible("{kept + 1} of 12")
}
