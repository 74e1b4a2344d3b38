// What each item's owner says when asked about it. For your own things this is only a suggestion.
import ../rules/item { Item }

pub table provenance(item: Item) -> Str {
  :overcoat    => "I took it home from a party by mistake in 2014. So this has happened before."
  :suit        => "Bought for a funeral. It has since been to three weddings and cheered up a lot."
  :jumper      => "My grandmother knitted it. One arm is longer, because the tennis was on."
  :dress       => "I’ve packed it for every trip for six years, in case I turn into that person."
  :bathrobe    => "A hotel and I disagree about whether it was complimentary."
  :raincoat    => "It has never once rained while I had it with me. It’s more of a charm."
  :scarf       => "I learned to knit during a breakup, and never learned how to stop."
  :tie         => "It got me my first job. They told me so afterward."
  :socks       => "I bought them to walk across Spain. They’ve been to the shops."
  :brogues     => "Resoled four times. I’m not sure that any of the original shoe is left."
  :tea_cozy    => "I don’t own a teapot. I just feel that one should be ready."
  :sunglasses  => "I found them on a beach on the best day I ever had."
  :watch       => "It was my dad’s. It loses four minutes a day, and so did he."
  :pearls      => "From a Christmas cracker. A jeweler once called them “brave.”"
  :umbrella    => "A stranger lent it to me at a bus stop, and then their bus came."
  :hot_bottle  => "His name is Gerald, and he’s my longest relationship."
  :whisky      => "I’ve been saving it for a special occasion since before it was twelve years old."
  :chocolates  => "They’ve been given to me twice. I recognized the dent."
  :floss       => "I promised my dentist. It’s unopened."
  :charger     => "It doesn’t fit anything that I own, but I’m afraid to throw it away."
  :novel       => "I’m on page 12. It has been to nine countries."
  :bear        => "That’s Admiral. He lost the eye when I was four, defending me from a dog."
  :ukulele     => "My best friend left it with me when she emigrated. I know one chord."
  :kite        => "I always pack it. You never know when there’ll be an afternoon."
  :cape        => "Not real fur, darling, but it was put around my shoulders by a real king. I am fond of it."
  :boa         => "That is Maurice. He molts. Do what you like with him, everybody else has."
  :helmet      => "Stolen from Bayreuth in 1988. I keep my earrings in it. It’s quite indestructible, I think."
  :tiara       => "My mother cleaned the opera house for thirty years to buy me that. It is paste. It is all that I would save from a fire."
  :gloves      => "I have slapped two critics with those. I buy them by the dozen."
  :corset      => "Engineered by a man who went on to do bridges. I should not miss it for a moment."
  :wig         => "Yak, darling. It has had better notices than I have. There’s a spare at home."
  :lozenges    => "Banned in Sweden. One clears the throat, and two clear the room. Help yourself."
  :portrait    => "I carry one in case I am recognized. It’s the same one that I packed in 2009."
  :fan         => "Painted for me by my first husband, the nice one. Poppies. Do be careful."
  :kaftan      => "What I wear to be unavailable in. It is only a curtain, really."
  :metronome   => "My old teacher’s. It limps a little on the third beat, and so, to this day, do I. It means a good deal."
  :top_hat     => "it was the Great Alfonso’s. he taught me everything and then left me the hat. pretty attached to it honestly"
  :hankies     => "there are 40. do NOT start pulling unless you have time. they’re just work ones"
  :tailcoat    => "31 pockets. if you find a dove he’s called Kevin, but you shouldn’t. it’s replaceable"
  :rabbit_suit => "the real rabbit retired so now i do both parts. no emotional attachment. the opposite"
  :ring        => "ok so that’s my grandmother’s ring and it’s the entire reason for this trip. i’m fine. please don’t lose it. i’m fine"
  :balloons    => "i can do a dog, a sword, and a dog holding a sword. i get them wholesale, go wild"
  :cards       => "pick a card. it’s the seven of hearts. they all are. i have a crate of them"
  :wand        => "it’s a bit of broom handle. the magic was inside you all along etc"
  :chicken     => "that’s Deborah. she’s saved more shows than i have. she’s the fifth Deborah though, so don’t worry"
  :pickle      => "my mom makes one batch a year and that’s my jar. she’ll ask about it. she’ll KNOW"
  :bow_tie     => "it spins. there’s a switch. you will find the switch at the worst possible time. it was $4"
  :cardigan    => "i was wearing it when i met Inês. she said i looked like a nice librarian. so it’s kind of sacred"
  :waders      => "Left leg leaks. One adapts. Of no sentimental value."
  :net         => "Standard issue. Has caught 11,000 moths and one bishop. Replaceable."
  :head_torch  => "Three settings: dim, bright, and interrogation. Have a drawer of them."
  :gown        => "Took nine years. My father ironed it for the ceremony, twice. Would prefer it back."
  :sheet       => "One shines a lamp on it and moths come. Was the spare bed’s. Nobody visits."
  :treacle     => "Moth bait. Treacle, rum, one old banana. Technically food. Can make more."
  :notebook    => "Miss Tulloch’s. She taught me at school. Page 90 is the last record of the Orran Gray, 1961. Nobody believed her. There is no copy."
  :lens        => "Given to me at age seven. First thing I looked at was a moth. Am attached to it."
  :balaclava   => "Warm. Has led to two misunderstandings with police. Not precious."
  :mint_cake   => "Emergency ration, 1998. There has not been a bad enough emergency. Feel free."
  :medal       => "Royal Society of something. I use it to weigh down the sheet."
  :specimen    => "First one I reared from an egg. Died of old age (nine days). Named Margaret. Matters somewhat."
}
