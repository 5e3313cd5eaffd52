# Three Heads, One Stomach

This is a game for a web browser, in which you raise a chimera. Its lion, goat and snake heads share
one body, and they vote, trade favors and sulk over what it does. You can't give it orders, but you
choose what to tempt it with. You have seven days to get the heads to trust each other, and if they
do, your chimera will fly.

## Starting it and playing

The game is written in Stet, and needs Node 22.15 or later. Run this in the project's folder, and
open the address that it prints.

    stet run --watch

Name an egg in the **nest**, and hatch it. At each breakfast, playtime, supper and bedtime, set out
two or three things from the basket, and call the vote. "How to play", at the top of the game, has
the details.

- Each head loves, likes, dislikes or fears each thing. Its **wish** is the one that it feels best
  about. A **hint** under the basket says what's ahead, and who will ask for a deal.
- In the **talks**, a head that's losing may ask another to **give way**, which means to change its
  vote. If that one agrees, they have a **deal**, and it earns a **favor** to call in later.
- The **result** lists the vote's **deeds**, each with a **badge** such as "+2 trust". Deals build
  **trust** between two heads, and at 10 they're **friends**. A head that's outvoted into something
  that it dislikes or fears will **sulk**, which wears trust down, and so does an upset stomach. The
  **diary** keeps every result.
- After 28 votes you meet one of five kinds of adult, and with 15 trust in every pair it flies. It's
  kept in the **album** until you **release** it. Your next egg can be a **wild** one, or the
  adult's **heir**, which inherits its fears and its debts.
- The game is kept in your browser. The **save** holds only your choices, and the page **replays**
  them when it opens.

### A first vote

Eggs are random, so this example uses a known one, called Kit. Open the game in a private window,
since the next step replaces any game that's saved. Run this in the browser's console, which F12
opens.

    localStorage.chimera = '{"name":"Kit","seed":1}'; location.reload()

1. It's breakfast on day 1, and each pair has 4 trust. Press "Fish" and then "Cabbage". Lion wishes
   for the fish, and the others for the cabbage. The hint says, "So far the cabbage is ahead. Lion
   will ask for a deal."
2. Press "Call the vote", and listen to the talks.

       Lion: Goat! Back the fish, and a king owes you.
       Goat: Give up my favorite? We're not that close.
       Lion: Snake! Back the fish, and a king owes you.
       Snake: Sssold. Sign here.

3. Read the result.

       It's the fish, by 2 votes to 1.
       Snake gives way to Lion, and earns a favor. +2 trust
       Goat dislikes it, and sulks at Lion and Snake. −1 trust

4. Lion and Snake now have 6 trust, and the other pairs have 3. Lion owes Snake a favor, and the
   stomach is "3 of 6 full". Press "On to playtime" for the next vote.

## What is proved and what is only tested

Stet proves a rule for every input, while a test tries only some. The three rules of SPEC.md are
proved.

1. **The body does only what the awake heads voted for, and a tie goes to the voter that has waited
   longest.** A sleeping head has no vote, and the thing with the most votes wins.
2. **Favors owed and favors due balance exactly.**
3. **A head never votes for something that it fears without receiving a favor.** It receives two,
   and being let off a debt doesn't count.

The same goes for the rules that are marked **Proved** in the next section. They cover deals and
trust, what the talks and badges mean, what an heir inherits, and what a vote, a hatching or a
release does to the save. They hold for a wild chimera or an heir, for a vote that has just been
called or is replayed, and for any save that can be read, even one that was edited by hand.

The proofs are about calls that return, so they don't rule out a panic. They take it as given who is
awake, who is sulking, what each head loves or likes, and who is a friend. They're about what a line
means and not its words, and about the save that the game makes and not whether the browser stores
it. They stop at the values that the page is handed.

**Every rule that isn't marked is only tested,** and so are these things.

- Tests cover who naps or oversleeps, each egg's likes, what's in the basket, and which offers are
  allowed. They also cover when a head sulks, a stomach is upset or all three agree, what each deed
  is worth, how much each thing fills or burns, which of several deals is made, and the excuses.
- Tests read back all that the page says and draws, including the first vote above, and see that
  each screen fits a window from 320 pixels wide. They release adults by keyboard, and call the
  first vote after a hatching that way. The artwork and the animation have only been looked at, in
  still pictures.
- The hint is tried on all that could be set out at each vote of a week, on random eggs. "Who wins a
  tie" is read through a fearful heir's week, and at each vote of five recorded weeks.
- Those five weeks, one for each adult, show that a saved game still plays out as it did. They're
  compared vote by vote with a record, and 300 more weeks with a fingerprint. The page opens the
  five, and plays one again to the same save.
- Saving is compared with a plain model, in random sessions in which the browser fills up and
  another tab plays too. Tests also see that the vote on show is the last one saved.
- A family of 100 adults plays on. Its speed was measured by hand: a vote takes about 30 ms, against
  12 ms with none, a release takes up to 0.2 s, and the page opens in about 0.3 s.
- Of ten wild eggs, a simulated keeper that looks one vote ahead gets at least eight to fly, and one
  that plays at random gets none. A search, which isn't among the tests, found a way to fly for each
  of 5,000 eggs, but not every egg is known to have one. Nothing checks that an heir can fly.

## The rest of the rules

### Votes and trust

- **Proved:** A head votes for what it feels best about, unless it gives way in a deal. Then the
  head that asked gets its wish.
- **Proved:** A head's wait ends when it gets its own wish, and otherwise grows with each vote, even
  if it gave way or was asleep. Equal waits go in the order of hatching: Lion, Goat, Snake.
- **Proved:** The stomach changes by the thing that won alone, and not at all if nobody voted. It
  never holds more than its six portions.
- **Proved:** Each pair's trust moves by the sum of what the vote's deeds are worth to it, and stops
  at 0 or 20.
- A head that's simply outvoted earns nothing, and the others can drag it into something that it
  fears, at a cost in trust.

### Deals and favors

- **Proved:** A head that gives way earns one favor from the head that asked, or two for a fear, or
  else pays back the oldest that it owes that head. The favors change in no other way.
- **Proved:** A head loses a fear when it votes for the thing, and no vote adds or removes a fear
  otherwise.
- **Proved:** A favor can be called in. If a head is losing to something that it likes less, and its
  debtor is awake and doesn't fear its wish, then a favor is repaid at that vote. It may be another
  head's.
- **Proved:** If what a head loves is losing to something that it doesn't love, or its wish is
  losing to what it fears, and another head is willing, then there is a deal. A head is willing to
  earn a favor just when it's awake, isn't sulking, and is owed fewer than two by the asker. To face
  a fear or give up a love, it also has to be a friend.
- A favor can't be called in from a head that's asleep, or that fears the thing. A head that can
  call one in speaks first, and otherwise heads ask in the order for ties. The first deal ends the
  talks.

### What the keeper is told

- The hint comes true: the heads ask as it said they would, in its order, and no other head asks.
  Where two want a deal, it promises only the first, whatever the answers will be: "Goat will ask
  for a deal, and then Snake if Goat gets none."
- Until two things are set out, the hint has a tip. That tells of a favor just when one can be
  called in, unless it has to warn of a hungry night.
- Every head that asks is heard, and so is an answer. The talks leave out a refusal only if the same
  asker has had that excuse already.
- **Proved:** If a head's debt grows, it has a line to its creditor that offers or agrees to just
  that many favors. Only the last line of a deal is marked as moving a vote, and for a fear that's
  the asker's agreement.
- So a deal that faces a fear has a third line, even if the asker merely likes the thing. If the
  asker began by calling in an old favor, the answer says that this doesn't pay for a fear, and the
  result names the oldest that's still owed: "Lion still owes Goat for the fish."
- **Proved:** A badge is what its deed is worth to each pair whose trust it changes. A pair counts
  as stopped just when its badges don't add up to its change. It's then at 0 or 20, and the change
  that's given for it is the real one.
- A result lists every badge, and then each stopped pair in the order of the Trust panel: "Lion and
  Goat stop at 20 (+1)." A pair that lands exactly on an end gets no line.
- **Proved:** A tie goes to the head that's worked out for the panel "Who wins a tie" to mark, given
  what was set out.
- That panel marks only a head that has a vote. One that's asleep is shown behind those that have
  one. From when two things are set out until the talks end, so is an awake head that fears all of
  them, labeled "too scared". Heads without a vote keep their order of waiting. Unless a deal gets
  the scared head to vote, the result says, "Lion was too scared to vote."
- The diary has the same lines as the results, with the latest vote first. Above them, an heir's
  diary has what it inherited, and from whom.

### The nest

- While the album has an adult, the nest offers a wild egg and the heir of the newest adult there,
  and shows what the heir would start with. Enter in the name's field then hatches the heir.
- An egg replaces only a chimera that isn't grown, and only then does the nest warn. With one egg or
  two, the warning and its "Keep" button are above the name's field and every button that hatches.
- **Proved:** A hatching adds the egg that was asked for, and an heir starts with what the nest
  offered.
- After any hatching, the game opens at the top of the page, and Tab goes to the basket's first
  card.
- **Proved:** The suggested name is the first of "Gerald", "Gerald 2", "Gerald 3" and so on that's
  free.
- A name is free unless an adult in the album has the very same text, so "gerald" leaves "Gerald"
  free. The name's field shows the suggestion, and an unnamed egg takes it. A typed name is kept,
  apart from any spaces around it, and saved names don't change.

### Heirs

- **Proved:** A wild chimera starts with its usual fears and no debts. An heir starts with just the
  fears, the favors and the trust that the adult before it in the save left, released or not, by the
  next three rules.
- **Proved:** Each head keeps the fears that it had after the parent's last vote. It also gains the
  disliked thing that it was most often outvoted into, if that happened at least twice, or between
  equals the one that happened last. What it slept through, voted for or already feared doesn't
  count.
- **Proved:** Every unpaid favor passes down, between the same heads and in the same order, for as
  long as it takes. None is lost, doubled or made up, and each keeps its ancestor.
- **Proved:** Each pair starts at half of what the parent's pair lacked of 20, rounded down.
- **Proved:** An heir's head likes any of its usual three fears that it's born without. About
  anything else that it doesn't fear, it feels as it would from a wild egg.
- An heir has a fresh seed, which is the number that decides an egg's luck. In all else, such as its
  stomach, it's born as that wild egg would be, though a new fear overrides the egg's likes.
- An inherited favor works like any other, but isn't among the heir's "Favors earned". The Favors
  panel marks it, and the page names its ancestor with it: "the drum in Gerald's week".

### The album and releasing

- An adult joins the album when its last talks are over. The album lists every adult, newest first,
  opens its diary, and counts the kinds that have been met.
- **Proved:** A vote or a hatching keeps the album's adults, unchanged and in order, and brings back
  none that was released. In a damaged save, that covers only the adults before the damage.
- **Proved:** The chimera to show is the young one, or else the newest adult in the album, or else
  none.
- Each adult's "Release" button asks first, with its name and title, and says that this can't be
  undone. One yes releases one adult, the one that was named, and its diary goes with it.
- **Proved:** The page's step for releasing runs only after a yes to some question. A release from
  an undamaged save takes just the adult at the chosen place in the album, and leaves the save
  undamaged. The other adults and any young chimera are unchanged, down to what they inherited.
- The question is withdrawn if another tab releases an adult meanwhile, if catching up with another
  tab brings back one whose release wasn't saved, or if the save goes bad.
- After a release the album stays open. The count of kinds, the heir on offer and the suggested name
  go by the adults that are left. If that leaves no chimera to show, the page has the nest as on a
  first visit. Unless the released adult was on show, whatever was set out or being said stays.
- A released chimera is never shown again, but its descendants still name it as their parent or
  ancestor. The save keeps its week, marked "is_released", until the last descendant that's replayed
  from it is released or replaced. Any other released week is dropped at once. With nobody left, the
  save holds one nameless, released egg, which stands for no game.

### Saving

- A save holds only each chimera's name, its seed, whether it's an heir, what was set out and
  whether it was released. Inheritance is replayed with the rest. A save from before there were
  families is one wild chimera, and an heir that's first in a hand-edited save is replayed as wild.
- **Proved:** A replay holds the saved votes in order, with nothing changing between them. An
  allowed vote is added to the votes that could be replayed, and replays as it was held. Reusing the
  weeks that the page has already replayed gives the same as replaying them all.
- **Proved:** The compiler checks that only a vote, a hatching or a release writes to the save, and
  only by way of `saving.take_step`.
- Each of those steps is saved at once, and merely opening the page writes nothing. If the browser
  refuses a step, it holds in that tab, and is saved with the next one that can be.
- Every refused step is reported, whatever was dismissed before, by a notice that shows above any
  dialog. That stays until it's dismissed, or the tab shows a game that's saved.
- A tab that has fallen behind another's saves never writes over them, even after a refusal. It
  shows the newer game as soon as it hears of it, and at the latest when it's next asked for a step.
  It drops that step and any that it couldn't save, and saves as usual from there.

### A damaged save

- If a save can't be read, the nest says so, and that hatching a new egg will set it aside, which
  moves its text to "chimera.unread". If that happens while a game is open, the tab keeps its game,
  and the notice says that its next vote will set the text aside too.
- **Proved:** A save that can be read counts as damaged just when some of its votes or chimeras
  can't be replayed. A replay stops early only at an offer that isn't allowed, or at an earlier
  chimera that isn't grown. The counts of votes replayed, of all votes and of later chimeras are
  right.
- The game opens where the replay stopped. A vote after an adult's 28th can't be replayed, so the
  game opens on that adult, which is kept. If the replay stops at a released chimera, the game opens
  on the newest adult before it that's left.
- The notice gives those three counts, which include any released weeks that the save holds. It says
  that the next vote or hatching will drop the later chimeras, or if there are none and the chimera
  isn't grown, that calling a vote will drop the rest.
- **The later chimeras aren't in the album, and that vote or hatching drops them with no copy
  kept.**
- Either notice stays, on every screen, until that vote or hatching is saved or a sound save takes
  its place. So it stays while the browser refuses to save. Meanwhile nobody can be released: the
  buttons are disabled, and the album says why.

## Limits

- A reload undoes a refused release, as it does any step that wasn't saved, and killing the browser
  can undo the latest saves.
- Browsers have no lock, so two tabs' saves within a few milliseconds could still cross.
- Since saves are replayed, a change to the rules also changes the games that people have saved. The
  tests in site/src/saves are there to say when it does.
- A released ancestor's name can be suggested again. An ancestor is known by its name alone, so two
  that share a name read alike.
- Dark high-contrast mode hides the trust bars, the day's current step and the debt figures.
- Stet's pages are experimental, and this one has been tried only in Chromium.

## Where the code is

    stet test       # runs the tests, and needs Chromium
    stet prove      # proves the claims
    stet release    # writes the site to site/dist

| In site/src | What it has |
|-|-|
| rules/ | The game and its claims, with no vars or views. charter.stet states most of a vote's rules |
| story/ | Plain functions that turn a vote into speech, faces and reports, and their claims |
| art/ | The SVG drawings |
| views/, app.stet | The screens |
| game.stet | What's on the screen, and the steps that a keeper can take |
| saving.stet | The save, which it keeps in step with the browser and other tabs |
| play/ | Tests of the page, in a file for each subject |
| saves/ | Tests of saving, and the five recorded weeks |
| helpers/ | What the tests share |

The tests in rules/ and story/ are beside their modules. A vote is saved before its talks play, so a
new panel should read `game.told` or `game.album`, which don't give the result away.

The page uses Stet's look, icons, dialog and tooltips, and a toast for a refused save. A result and
a notice of damage aren't toasts, since one has to stay until it's been read, and the other until
the save is mended. It leaves out extra/data_table, since the diary is prose and the album is
pictures, each in a fixed order. It leaves out extra/sortable, since picking two cards of four takes
two taps and no drag, and extra/tree_view, since no adult has two heirs that grow up. It leaves out
shortcuts, since Tab reaches the few controls.
