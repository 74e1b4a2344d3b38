import test_tabs { css, wait }
import ../screens/saves { facing, open_at, play_to_the_end, show }
import ./reading { company_in, in_album, on_phone, on_stage, statures }

with test_tabs

test "Dev proposes to a grown woman who is in nobody else's picture" {
  var week = facing(:santa_ilda, "The question")
  tab = open_at(week)
  tab.click("Yes, take it")
  wait(10s)
  expect tab.texts(css(".stage .stamp")) == ["A triumph"]
  expect tab.count(css("{on_stage} [data-item=ukulele]")) == 1
  [ines] = company_in(tab, on_stage) else panic("Inês should be alone with Dev")
  expect company_in(tab, on_phone(tab)) == [ines]

  play_to_the_end(edit week)
  show(tab, week)
  expect company_in(tab, in_album(2, 7)) == [ines]
  expect tab.count(css(".album [data-look={ines.name}]")) == 1
  expect statures(tab, in_album(2, 7))[0] > 0.9

  // The winner of the school race is still a child.
  expect statures(tab, in_album(1, 6))[0] < 0.8
}
