// How each item is pressed into service. The lines have no subject, so that they suit a text from
// the stranger as well as your own diary.
import ../rules/item { Item, Need }

// Returns none if the item is no use for that need.
pub table improvisation(item: Item, need: Need) -> Str? {
  :overcoat    | :warmth  => "Buttoned the overcoat to the eyebrows."
  :overcoat    | :dignity => "Wore the overcoat over the shoulders, like a film director."
  :overcoat    | :gift    => "Handed over the overcoat, with whatever was in the pockets."
  :overcoat    | :string  => "Borrowed the overcoat’s belt, which was nearly long enough."
  :suit        | :warmth  => "Wore the suit with the collar up and newspaper inside."
  :suit        | :dignity => "Wore the good suit, pinned at the back where nobody looks."
  :suit        | :gift    => "Presented the suit as something to grow into."
  :jumper      | :warmth  => "Disappeared into the jumper, hands and all."
  :jumper      | :dignity => "Knotted the jumper around the shoulders, as if a yacht were waiting."
  :jumper      | :gift    => "Gave away the jumper, still smelling of somebody’s home."
  :jumper      | :string  => "Found the jumper’s loose end, and kept walking."
  :dress       | :warmth  => "Wore the sequin dress as a kind of foil blanket."
  :dress       | :dignity => "Wore the sequin dress, and let it do the talking."
  :dress       | :gift    => "Gave away the sequin dress, which lit up the whole room on its way."
  :bathrobe    | :warmth  => "Wore the bathrobe outdoors, in front of people."
  :bathrobe    | :dignity => "Wore the bathrobe, and called it national dress."
  :bathrobe    | :gift    => "Presented the bathrobe, with the hotel’s name folded inward."
  :bathrobe    | :string  => "Drew the cord out of the bathrobe like a sword."
  :raincoat    | :warmth  => "Sealed up inside the raincoat and gently steamed."
  :raincoat    | :dignity => "Wore the raincoat, and tried to look like the coast guard."
  :raincoat    | :gift    => "Gave away the raincoat, with a remark about the forecast."
  :raincoat    | :string  => "Fished the drawstring out of the raincoat’s hood."
  :scarf       | :warmth  => "Wound on the scarf until only a nose was left."
  :scarf       | :dignity => "Flung the scarf over one shoulder, twice, for emphasis."
  :scarf       | :gift    => "Gave away the scarf, an armful at a time."
  :scarf       | :string  => "Unraveled the scarf, stripe by stripe."
  :tie         | :warmth  => "Tied the silk tie around both ears."
  :tie         | :dignity => "Wore the silk tie, in a knot learned from a video."
  :tie         | :gift    => "Presented the silk tie, rolled up like a pastry."
  :tie         | :string  => "Used the silk tie, and finished it with a half Windsor."
  :socks       | :warmth  => "Wore the walking socks as mittens, up to the elbow."
  :socks       | :gift    => "Gave away the walking socks, as a pair, which made it seem like more."
  :socks       | :string  => "Unpicked the socks into a surprising amount of crinkly wool."
  :brogues     | :warmth  => "Put on the brogues and stamped."
  :brogues     | :dignity => "Wore the brogues, two sizes out, very slowly."
  :brogues     | :string  => "Took both laces out of the brogues and tied them together."
  :tea_cozy    | :warmth  => "Wore the tea cozy as a hat, with an ear through each hole."
  :tea_cozy    | :dignity => "Wore the tea cozy at an angle, and said that it was from Milan."
  :tea_cozy    | :gift    => "Presented the tea cozy as a traditional handicraft."
  :tea_cozy    | :string  => "Unraveled the tea cozy from the bobble down."
  :sunglasses  | :dignity => "Put on the sunglasses and said very little."
  :sunglasses  | :gift    => "Gave away the sunglasses, hinting that somebody famous had sat on them."
  :watch       | :dignity => "Consulted the watch often, like a person who is expected elsewhere."
  :watch       | :gift    => "Wound the watch one last time, and handed it over."
  :watch       | :string  => "Buckled the watch strap around the problem."
  :pearls      | :dignity => "Wore the pearls, and clutched them at the right moments."
  :pearls      | :gift    => "Gave away the pearls, and did not bring up the word “fake.”"
  :pearls      | :string  => "Needed the thread out of the pearls. The pearls went everywhere."
  :umbrella    | :warmth  => "Crouched behind the open umbrella, out of the wind."
  :umbrella    | :dignity => "Carried the umbrella furled, and pointed at things with it."
  :umbrella    | :gift    => "Presented the umbrella, with a short demonstration."
  :hot_bottle  | :warmth  => "Carried the hot-water bottle up one shirt, sloshing."
  :hot_bottle  | :gift    => "Gave away the hot-water bottle, ready filled."
  :whisky      | :warmth  => "Applied the whisky internally."
  :whisky      | :dignity => "Drank the whisky, and felt tremendously dignified."
  :whisky      | :gift    => "Set the whisky on the table and said nothing."
  :chocolates  | :warmth  => "Ate both layers of the chocolates, for fuel."
  :chocolates  | :gift    => "Presented the chocolates, rearranged to hide one gap."
  :chocolates  | :string  => "Used the ribbon off the chocolates. The chocolates did not survive being open."
  :floss       | :dignity => "Used all the floss, and led with the smile."
  :floss       | :string  => "Braided fifty yards of floss into a cable, with a hint of mint."
  :charger     | :warmth  => "Cupped both hands around the charger, which gets worryingly hot."
  :charger     | :gift    => "Gave away the charger. Everybody needs a charger."
  :charger     | :string  => "Used the charger’s cable, which for once fitted something."
  :novel       | :warmth  => "Burned the novel a chapter at a time, reading just ahead of the flames."
  :novel       | :dignity => "Carried the novel, with a finger in it near the end."
  :novel       | :gift    => "Inscribed the novel, and gave it away with the bookmark still on page 12."
  :bear        | :warmth  => "Held the bear very tightly. It helped more than physics allows."
  :bear        | :gift    => "Straightened the bear’s ear, and handed him over."
  :bear        | :string  => "Had the bear hold both ends, with a safety pin."
  :ukulele     | :dignity => "Carried the ukulele as if it were a Stradivarius that had shrunk."
  :ukulele     | :gift    => "Played the ukulele’s one chord, and gave it away."
  :ukulele     | :string  => "Borrowed all four strings off the ukulele, and put them back in a new order."
  :kite        | :gift    => "Gave away the kite, already flying."
  :kite        | :string  => "Cut the line off the kite, which was last seen heading east."
  :cape        | :warmth  => "Sank into the fur cape like a tsar."
  :cape        | :dignity => "Arrived in the fur cape, some time before the end of it did."
  :cape        | :gift    => "Laid the fur cape across two astonished arms."
  :boa         | :warmth  => "Coiled up inside the boa, and tried not to inhale."
  :boa         | :dignity => "Wore the boa, and dared anyone to mention it."
  :boa         | :gift    => "Gave away the boa, which left a trail to its new home."
  :boa         | :string  => "Plucked the boa down to its cord. It looked like a crime in a henhouse."
  :helmet      | :warmth  => "Wore the horned helmet, which turns out to be lined."
  :helmet      | :dignity => "Wore the horned helmet, and took doorways sideways."
  :helmet      | :gift    => "Presented the horned helmet upside down, as a fruit bowl."
  :tiara       | :dignity => "Put on the tiara, and found that the neck does the rest."
  :tiara       | :gift    => "Handed over the tiara, which caught the light all the way."
  :gloves      | :warmth  => "Pulled the opera gloves up to the armpits."
  :gloves      | :dignity => "Wore the opera gloves, and removed them one finger at a time."
  :gloves      | :gift    => "Gave away the opera gloves, all thirty-two buttons."
  :gloves      | :string  => "Tied the opera gloves together in a firm handshake."
  :corset      | :warmth  => "Laced on the corset, leaving no room for a draft."
  :corset      | :dignity => "Wore the corset underneath, and was unable to slouch or sigh."
  :corset      | :string  => "Drew eleven yards of lacing out of the corset."
  :wig         | :warmth  => "Wore the wig, with the plaits tied under the chin."
  :wig         | :dignity => "Wore the plaited wig, and answered to Brünnhilde."
  :wig         | :string  => "Unplaited the wig and spun it into a golden rope."
  :lozenges    | :warmth  => "Ate the whole tin of lozenges, and breathed fire."
  :lozenges    | :gift    => "Presented the lozenges as a regional delicacy."
  :portrait    | :warmth  => "Burned the signed photo, which gazed back throughout."
  :portrait    | :gift    => "Presented the signed photo, with “To my dear dentist” folded under."
  :fan         | :dignity => "Snapped open the painted fan, and looked over the top of it."
  :fan         | :gift    => "Opened the painted fan to show the poppies, and gave it away."
  :fan         | :string  => "Took the cord out of the fan, which became sixteen sticks."
  :kaftan      | :warmth  => "Pitched the kaftan like a tent, and got in."
  :kaftan      | :dignity => "Billowed in, wearing the kaftan."
  :kaftan      | :gift    => "Gave away the kaftan, which fits anyone, or any two."
  :kaftan      | :string  => "Twisted the kaftan into a very loud rope."
  :metronome   | :dignity => "Carried the metronome, and walked strictly in time."
  :metronome   | :gift    => "Set the metronome ticking, and handed it over."
  :top_hat     | :warmth  => "Pulled the top hat down over both ears. Something in it was warm."
  :top_hat     | :dignity => "Wore the top hat, and raised it without releasing anything."
  :top_hat     | :gift    => "Gave away the top hat, false bottom and all."
  :hankies     | :warmth  => "Wound on the hankies, like a festive mummy."
  :hankies     | :dignity => "Wore one hanky in a top pocket, and the other thirty-nine down a trouser leg."
  :hankies     | :gift    => "Presented a hanky, and then, helplessly, the rest."
  :hankies     | :string  => "Pulled out the hankies, which kept on coming."
  :tailcoat    | :warmth  => "Wore the tailcoat, with the tails tucked in."
  :tailcoat    | :dignity => "Wore the tailcoat, and only once produced a bouquet by accident."
  :tailcoat    | :gift    => "Gave away the tailcoat, with a map of its pockets."
  :rabbit_suit | :warmth  => "Zipped up the rabbit suit. The ears act as chimneys."
  :rabbit_suit | :gift    => "Gave away the rabbit suit, and said that there would be a day for it."
  :rabbit_suit | :string  => "Tied the rabbit suit on by the ears."
  :ring        | :dignity => "Wore the ring on a little finger, and gestured a good deal."
  :ring        | :gift    => "Opened the little box, explained that it wasn’t that, and handed it over."
  :balloons    | :warmth  => "Blew up every balloon and wore them as insulation, squeaking."
  :balloons    | :gift    => "Twisted all the balloons into a dog, or possibly a giraffe."
  :balloons    | :string  => "Knotted the balloons end to end. They had a lot of give."
  :cards       | :warmth  => "Burned the cards, all fifty-two sevens of hearts."
  :cards       | :dignity => "Dealt out playing cards as if they were business cards."
  :cards       | :gift    => "Gave away the cards, with which nobody can lose."
  :wand        | :dignity => "Carried the wand under one arm, like a field marshal."
  :wand        | :gift    => "Presented the wand, and the magic word that goes with it."
  :chicken     | :gift    => "Presented the rubber chicken, with both hands and a straight face."
  :chicken     | :string  => "Stretched the rubber chicken to nine feet. It screamed the whole time."
  :pickle      | :warmth  => "Ate the lime pickle with a spoon, and melted a small clearing."
  :pickle      | :gift    => "Handed over the lime pickle, with a warning."
  :bow_tie     | :dignity => "Wore the bow tie, and kept well away from the switch."
  :bow_tie     | :gift    => "Gave away the bow tie, batteries included."
  :bow_tie     | :string  => "Used the bow tie’s elastic, at full stretch."
  :cardigan    | :warmth  => "Buttoned up the cardigan, and found a toffee in the pocket."
  :cardigan    | :dignity => "Wore the cardigan, and was taken for a professor."
  :cardigan    | :gift    => "Folded the cardigan’s arms, and gave it away."
  :cardigan    | :string  => "Pulled one thread of the cardigan until there were only buttons."
  :waders      | :warmth  => "Climbed into the waders, right up to the chin."
  :waders      | :dignity => "Wore the waders, freshly polished."
  :waders      | :gift    => "Presented the waders, standing up by themselves."
  :waders      | :string  => "Unclipped the suspenders from the waders."
  :net         | :dignity => "Bore the moth net upright, like a bishop’s crook."
  :net         | :gift    => "Gave away the moth net, after checking it."
  :net         | :string  => "Unpicked the moth net, one knot at a time."
  :head_torch  | :warmth  => "Huddled around the head torch."
  :head_torch  | :dignity => "Wore the head torch on full, so that nobody could see the rest."
  :head_torch  | :gift    => "Gave away the head torch, set to flash."
  :head_torch  | :string  => "Used the strap off the head torch, with the light still on."
  :gown        | :warmth  => "Wrapped up in the doctoral gown, like a learned bat."
  :gown        | :dignity => "Swept in wearing the doctoral gown, and was asked about a rash."
  :gown        | :gift    => "Conferred the doctoral gown, with some made-up Latin."
  :gown        | :string  => "Tied the gown on by its enormous sleeves."
  :sheet       | :warmth  => "Wore the sheet over everything, and was reported as a ghost."
  :sheet       | :dignity => "Wore the sheet as a toga, with conviction."
  :sheet       | :gift    => "Presented the sheet as a tablecloth."
  :sheet       | :string  => "Twisted the sheet into a rope, as in prison films."
  :treacle     | :warmth  => "Drank the rum treacle, and was followed by moths."
  :treacle     | :gift    => "Presented the rum treacle as a liqueur."
  :notebook    | :warmth  => "Burned the old notebook, from 1961 onward."
  :notebook    | :dignity => "Carried the old notebook, and wrote in it whenever anyone spoke."
  :notebook    | :gift    => "Gave away the old notebook, with all its little watercolors."
  :notebook    | :string  => "Took the thread out of the notebook’s spine. The wind took the rest."
  :lens        | :warmth  => "Used the brass lens to warm one very small area."
  :lens        | :dignity => "Wore the brass lens as a monocle."
  :lens        | :gift    => "Gave away the brass lens, and with it the insides of flowers."
  :lens        | :string  => "Used the bootlace that the lens hangs on."
  :balaclava   | :warmth  => "Wore the balaclava, and kept away from the post office."
  :balaclava   | :gift    => "Gave away the balaclava, with no questions asked."
  :balaclava   | :string  => "Unraveled the balaclava, starting at the hole."
  :mint_cake   | :warmth  => "Ate the whole mint cake, and vibrated."
  :mint_cake   | :gift    => "Presented the mint cake, which has been up three mountains unopened."
  :medal       | :dignity => "Wore the gold medal, with “Services to Larvae” facing inward."
  :medal       | :gift    => "Awarded the gold medal, with a handshake."
  :medal       | :string  => "Used the medal’s ribbon, and left the medal dangling."
  :specimen    | :dignity => "Wore the framed moth as a very large brooch."
  :specimen    | :gift    => "Presented the framed moth, the right way up on the second try."
  else                    => none
}

test "an item has a line for just those needs that it can meet" {
  for thing in Item.all {
    for need in Need.all {
      expect (improvisation(thing, need) is not none) == (thing.merit(need) > 0)
    }
  }
}
