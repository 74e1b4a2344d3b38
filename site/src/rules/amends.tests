import ./item { Item, Need }
import ./occasion { Harm }
import ./samples { calling_for }

// Each use is its need, the harm that it does, and whether it had a yes.
fn after(item: Item, uses: [(Need, Harm?, Bool)]) -> Belonging {
  var thing = Belonging(item)
  for (need, harm, had_a_yes) in uses {
    _ = thing.take_to(calling_for(need, harm: harm), had_a_yes: had_a_yes)
  }

  thing
}

fn grievance_after(item: Item, uses: [(Need, Harm?, Bool)]) -> Int { grievance(after(item, uses)) }

// The helmet is ordinary, the cape and the cardigan are dear, and the notebook is priceless.
test grievance_after {
  :notebook, []                                      => 0
  :notebook, [(:dignity, none, false)]               => 0
  :helmet, [(:dignity, some(:wound), false)]         => 0
  :helmet, [(:gift, none, false)]                    => 0
  :cape, [(:warmth, some(:wound), false)]            => 1
  :cape, [(:warmth, some(:wound), false), (:warmth, some(:stain(:ink)), false)] => 1
  :cape, [(:warmth, some(:wound), false), (:warmth, some(:stain(:ink)), true)] => 1
  :cape, [(:warmth, some(:wound), true), (:warmth, none, false)] => 0
  :notebook, [(:dignity, some(:stain(:ink)), false)] => 2
  :cape, [(:gift, none, false)]                      => 3
  :cardigan, [(:string, none, false)]                => 3
  :notebook, [(:warmth, none, false)]                => 6
  :notebook, [(:gift, none, false)]                  => 6
  :cardigan, [(:warmth, some(:wound), false), (:string, none, false)] => 3
  :cardigan, [(:warmth, some(:wound), false), (:string, none, true)] => 0
  :cardigan, [(:warmth, some(:wound), true), (:string, none, false)] => 3
}

test "a grievance goes once every mark that had no yes is mended" {
  torn: Harm? = :wound
  var cape = after(:cape, [(:warmth, torn, false), (:warmth, torn, true), (:warmth, torn, false)])
  cape.mend_mark(0, :friday)
  expect grievance(cape) == 1
  cape.mend_mark(2, :friday)
  expect grievance(cape) == 0 and cape.needs_mending()
}
