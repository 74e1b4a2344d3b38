test "a tag tells of each outing, mark and repair, and who was responsible" {
  plan = trips.schedule(:skarvoy)
  var scarf = Belonging(:scarf)
  _ = scarf.take_to(plan.theirs[1])
  scarf.mend_mark(0, :wednesday)
  _ = scarf.take_to(plan.theirs[3])
  expect chapters(scarf, :skarvoy).map(chapter => "{chapter.heading}: {chapter.story}") == [
    "Worn by Ottoline on Tuesday: Rehearsal in the cannery. Wound on the scarf until only a nose was left. A triumph.",
    "The oil stain: The cannery ceiling still drips cod-liver oil on the high notes.",
    "Mended on Wednesday: Ottoline went at it with cold cream and gin. It has retreated, but not surrendered.",
    "Used up by Ottoline on Thursday: The swan. Unraveled the scarf, stripe by stripe. A triumph.",
  ]
}

test "on the big day, you're the one who mends and wears your things" {
  plan = trips.schedule(:skarvoy)
  var watch = Belonging(:watch)
  _ = watch.take_to(plan.theirs[3])
  watch.mend_mark(0, :big_day)
  _ = watch.take_to(plan.big_day)
  told = chapters(watch, :skarvoy)
  expect told.map(chapter => chapter.heading) == [
    "Worn by Ottoline on Thursday",
    "The dent",
    "Mended on the big day",
    "Worn by you on the big day",
  ]
  expect told[2].story.starts_with("You patched it")
}

expect chapters(Belonging(:kite), :skarvoy).is_empty()
expect a_harm(:stain(:ink), :suit) == "an ink stain" and a_harm(:wound, :scarf) == "a hole"
expect listed(["a"]) == "a" and listed(["a", "b"]) == "a and b"
expect listed(["a", "b", "c"]) == "a, b and c"
