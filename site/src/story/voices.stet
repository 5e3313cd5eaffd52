// All that the heads can say. Lion is grand, Goat is blunt, and Snake reads the small print.
import ../rules/deals { Excuse }
import ../rules/heads { Head }
import ../rules/stomach { Upset }
import ../rules/things { Kind, Thing }

// What a head has to get across.
pub type Cue =
  | chats
  | snores
  | sulks
  | reminds(debtor: Head, owed_for: Text)
  | adores(Thing)
  | dreads(Thing)
  | wants(Thing)
  | settles_for(Thing)
  | bargains(partner: Head, wish: Thing)
  | calls_in(partner: Head, owed_for: Text)
  | gives_way
  | repays
  | names_price               // It will face a fear, for two favors.
  | names_price_despite_debt  // It wants those even though it owes one.
  | agrees_to_price
  | refuses(Excuse)
  | enjoys(Kind)
  | endures
  | survives
  | protests
  | suffers(Upset)

// Where there are several ways to say a thing, `variety` picks one.
pub fn say(head: Head, cue: Cue, variety: Size) -> Text {
  lines = match head {
    :lion => lion(cue)
    :goat => goat(cue)
    :snake => snake(cue)
  }

  lines[variety % lines.size]
}

fn lion(cue: Cue) -> List<Text> {
  match cue {
    :chats => [
      "I'm in the middle, so I'm in charge.",
      "Is my mane bigger? It feels bigger.",
      "Bring forth the options!",
      "I have been practicing my roar. Mew.",
      "Which of you keeps moving my legs?",
    ]
    :snores => ["Zzz… all hail… zzz…"]
    :sulks => ["The king is not speaking to anyone.", "I am not pouting. This is my royal face."]
    :reminds(debtor, reason) => [
      "{debtor.title} still owes me for {reason}.",
      "I was so noble about {reason}, {debtor.title}.",
    ]
    :adores(thing) => [love_song(thing)]
    :dreads(thing) if thing.feared_by == :lion => [horror(thing)]
    :dreads(thing) => ["Not {thing.noun()}! The bane of my dynasty!"]
    :wants(thing) => ["I shall permit {thing.noun()}.", "The crown favors {thing.noun()}."]
    :settles_for(thing) => ["If it must be something, {thing.noun()}."]
    :bargains(partner, thing) => [
      "{partner.title}! Back {thing.noun()}, and a king owes you.",
      "Dear, wise {partner.title}. A favor for {thing.noun()}?",
    ]
    :calls_in(partner, reason) => ["{partner.title}, remember {reason}? Pay up!"]
    :gives_way => ["Very well. Note how gracious I am.", "Granted. But you owe me."]
    :repays => ["A lion keeps his word. Sadly.", "So be it. That is one repaid."]
    :names_price => ["T-two favors. And hold my paw."]
    :names_price_despite_debt => ["Old favors don't cover a fear. Two favors."]
    :agrees_to_price => ["Two favors it is. A king pays."]
    :refuses(:afraid) => ["Never! Not that I'm scared."]
    :refuses(:sulking) => ["I don't deal with traitors."]
    :refuses(:owed_too_much) => ["The royal treasury is closed to you."]
    :refuses(:smitten) => ["And give up my favorite? For YOU?", "I love mine more than I like you."]
    :enjoys(:food) => ["A feast! I shall take the credit.", "Mmf. Compliments to me."]
    :enjoys(:game) => ["Did everyone see me do that?", "I'm winning! Is it a game you win?"]
    :enjoys(:bed) => ["Purrrrrrr…", "Wake me for my coronation."]
    :endures => ["The things I do for my people."]
    :survives => ["Ha! I was never afraid of it."]
    :protests => ["This is treason.", "Legs! Stop! I command you!", "I demand a recount!"]
    :suffers(:bellyache) => ["Ohh. Who ordered all this?"]
    :suffers(:hunger) => ["That roar was not me. It came from below."]
  }
}

fn goat(cue: Cue) -> List<Text> {
  match cue {
    :chats => [
      "Whatever it is, I'll chew it.",
      "I had a nibble of the mane. Don't tell.",
      "One head, one vote. That's the law.",
      "The back legs are mine, you know.",
      "Meh. That's not an opinion, it's a noise.",
    ]
    :snores => ["Zzz… meh… zzz…"]
    :sulks => ["I'd storm off if I had the votes.", "I'm fine. I SAID I'm fine."]
    :reminds(debtor, reason) => [
      "Oi, {debtor.title}. You owe me for {reason}.",
      "Haven't forgotten {reason}, {debtor.title}.",
    ]
    :adores(thing) => [love_song(thing)]
    :dreads(thing) if thing.feared_by == :goat => [horror(thing)]
    :dreads(thing) => ["Not {thing.noun()}. It runs in the family."]
    :wants(thing) => ["I could go for {thing.noun()}.", "Put me down for {thing.noun()}."]
    :settles_for(thing) => ["Meh. I suppose {thing.noun()}."]
    :bargains(partner, thing) => [
      "Oi, {partner.title}. Pick {thing.noun()} and I'll owe you.",
      "{partner.title}, mate. A favor for {thing.noun()}?",
    ]
    :calls_in(partner, reason) => ["You got {reason}, {partner.title}. My turn."]
    :gives_way => ["Fine. But that's one you owe me.", "Deal. I'd shake, but it's your leg too."]
    :repays => ["Ugh. Fair's fair.", "I knew I should've eaten the receipt."]
    :names_price => ["For you. For TWO favors. Eyes shut."]
    :names_price_despite_debt => ["That one doesn't cover a fear. TWO favors."]
    :agrees_to_price => ["Steep. But fine, two favors."]
    :refuses(:afraid) => ["Not THAT. Ask me anything else."]
    :refuses(:sulking) => ["Oh, NOW you want my opinion."]
    :refuses(:owed_too_much) => ["Pay off the last ones first."]
    :refuses(:smitten) => ["Give up my favorite? We're not that close.", "Nope. I love mine."]
    :enjoys(:food) => ["Lovely. Can I eat the plate?", "I'll be chewing that again later."]
    :enjoys(:game) => ["Again! Again!", "Maaa-ha-ha!"]
    :enjoys(:bed) => ["Comfy. Edible, too.", "Night, all. No hissing."]
    :endures => ["I've had worse. Not often."]
    :survives => ["Is that it? I quite like it!"]
    :protests => [
      "I want my own legs.",
      "Typical. Ty-pi-cal.",
      "Put in the minutes that I said MEH.",
    ]
    :suffers(:bellyache) => ["Proper goats get FOUR stomachs."]
    :suffers(:hunger) => ["So hungry. That tail looks nice."]
  }
}

fn snake(cue: Cue) -> List<Text> {
  match cue {
    :chats => [
      "I'm open to offersss.",
      "Legs. I'll never get used to them.",
      "I'm not plotting. This is just my face.",
      "Everyone has a price. Mine is snacks.",
      "In most families I'd be the tail.",
    ]
    :snores => ["Sss… zzz… sss…"]
    :sulks => ["I am adding this to my lissst.", "This is not a hissy fit."]
    :reminds(debtor, reason) => [
      "Your bill for {reason}, {debtor.title}.",
      "About {reason}, {debtor.title}. No rush. Yet.",
    ]
    :adores(thing) => [love_song(thing)]
    :dreads(thing) if thing.feared_by == :snake => [horror(thing)]
    :dreads(thing) => ["Not {thing.noun()}! My ancessstors warned me!"]
    :wants(thing) => ["I lean toward {thing.noun()}.", "For now, let'sss say {thing.noun()}."]
    :settles_for(thing) => ["Under protessst, {thing.noun()}."]
    :bargains(partner, thing) => [
      "Pssst, {partner.title}. A favor for {thing.noun()}?",
      "Sssay {thing.noun()}, {partner.title}, and I'm in your debt.",
    ]
    :calls_in(partner, reason) => ["{partner.title}, your debt for {reason} is due."]
    :gives_way => ["Sssold. Sign here.", "A favor? How ussseful. Agreed."]
    :repays => ["Curses. No loophole.", "A contract is a contract."]
    :names_price => ["Danger pay. Two favorsss."]
    :names_price_despite_debt => ["Old debts don't cover a fear. Two favorsss."]
    :agrees_to_price => ["Agreed. Two favors. I'll sssign."]
    :refuses(:afraid) => ["Not at any price!"]
    :refuses(:sulking) => ["The office is clossssed."]
    :refuses(:owed_too_much) => ["Your credit has been declined."]
    :refuses(:smitten) => [
      "My favorite is for sale to friends only.",
      "Tempting. But I adore mine.",
    ]
    :enjoys(:food) => ["Chewing is for amateursss.", "Exquisssite."]
    :enjoys(:game) => ["Wheee! I mean, adequate.", "All according to plan."]
    :enjoys(:bed) => ["Sssnug.", "Sssweet schemes, everyone."]
    :endures => ["It's only businesss."]
    :survives => ["I live! And I rather enjoyed it."]
    :protests => [
      "You'll hear from my lawyer. It's me.",
      "Democracy was a missstake.",
      "I shall remember thisss.",
    ]
    :suffers(:bellyache) => ["Even I can't ssstretch that far."]
    :suffers(:hunger) => ["I'm wasting away to a shoelace."]
  }
}

// Each of these is in the voice of the head that loves the thing.
table love_song(thing: Thing) -> Str {
  :steak     => "STEAK! A dish fit for me!"
  :fish      => "A fish! It's looking at me with respect."
  :cream     => "Cream! Not that I'm a kitten."
  :boot      => "Ooh, a boot. With the laces on!"
  :cabbage   => "Cabbage! It's wrapper all the way down!"
  :thistle   => "Thistle! Food that fights back!"
  :egg       => "That egg. Whole. Watch me."
  :mouse     => "A sssugar mouse. Come to me, my sweet."
  :pepper    => "Pepper! Warm blood at lassst!"
  :butterfly => "A butterfly! At last, a worthy foe!"
  :yarn      => "Yarn. Must… remain… dignified… YARN!"
  :crag      => "A crag! I need to stand on it."
  :drum      => "A drum! You hit it with your head!"
  :pond      => "The pond! I'll be a sssea serpent."
  :flute     => "The flute! They're playing my sssong."
  :box       => "A box! If I fit, I reign."
  :cave      => "The cave! My snores will echo."
  :haystack  => "Hay! It's a bed AND a breakfast."
  :roof      => "The roof! Nice and steep."
  :hammock   => "A hammock. Long and droopy, like me."
  :urn       => "The urn! Ssso dark. Ssso round."
}

// And each of these is in the voice of the head that usually fears it.
table horror(thing: Thing) -> Str {
  :steak     => "That steak could be someone I KNOW."
  :boot      => "A boot! They ssstep on people like me!"
  :mouse     => "MOUSE! Get us on a chair!"
  :butterfly => "Not the butterfly. It flaps at random!"
  :drum      => "Not the drum! I hear with my bonesss!"
  :pond      => "The pond?! Think of the mane!"
  :cave      => "Not the cave. There may be mongoosesss."
  :roof      => "Not the roof! I can never get down!"
  :urn       => "Not the urn! My horns will stick!"
  else       => "Take it away!"
}
