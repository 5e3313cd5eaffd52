# Three Heads, One Stomach

A web page on which you raise a chimera. Its lion, goat and snake heads share one body, and vote,
trade favors and sulk over what it does.

Name an egg and hatch it. At each breakfast, playtime, supper and bedtime, set out two or three
things from the basket and call the vote. Deals build trust between two heads, and sulks and upset
stomachs wear it down. After seven days you meet one of five adults, and with 15 trust in every
pair it flies. Each adult is kept in the album until you release it, and its heir inherits its fears
and its debts. "How to play" has the details, and the diary has every vote. The game is saved in
your browser.

    stet run --watch    # serves the page
    stet test           # needs Node 22.15 or later, and Chromium
    stet prove
    stet release        # writes the site to site/dist

It's written in Stet, whose pages are experimental. This one has been tried only in Chromium.

## The rules that it keeps

These are **proved** of every vote, a wild chimera's or an heir's, whether it has just been called
or is replayed from a save, even one that was edited by hand. Most of them are stated in
site/src/rules/charter.stet.

- **The body does only what the awake heads voted for.** A sleeping head has no vote, and the thing
  with the most votes wins. The stomach changes by that thing alone, and not at all if nobody voted.
  It never holds more than its six portions.
- **A tie goes to the voter that has waited longest,** or between equal waits, to the one that
  hatched first. A head's wait ends when it gets its own wish, and otherwise grows with each vote.
- **Favors owed and favors due balance exactly.**
- **A head never votes for something that it fears without receiving a favor.** It receives two, and
  being let off a debt doesn't count. It loses that fear then, and no vote adds or removes a fear
  otherwise.
- A head votes for what it feels best about, unless it gives way in a deal. Then the head that asked
  gets its wish.
- A head that gives way earns one favor from the head that asked, or two for a fear, or else pays
  back the oldest that it owes that head. The favors change in no other way.
- A favor can be called in. If a head is losing to something that it likes less, and its debtor is
  awake and doesn't fear its wish, then a favor is repaid at that vote. It may be another head's.
- If what a head loves is losing to something that it doesn't love, or its wish is losing to what it
  fears, and another head is willing, then there is a deal. A head is willing to earn a favor just
  when it's awake, isn't sulking, and is owed fewer than two by the asker. To face a fear or give up
  a love, it also has to be a friend.
- Each pair's trust moves by the sum of what the vote's deeds, such as a deal or a sulk, are worth
  to it, and stops at 0 or 20.

These are **proved** of what's told of every vote, in site/src/story. They're about what a line
means, and its words are only tested.

- If a head's debt grows, it has a line to its creditor that offers or agrees to just that many
  favors. Only the last line of a deal is marked as moving a vote, and for a fear that's the asker's
  agreement.
- A badge, such as "+2 trust", is what its deed is worth to each pair whose trust it changes.
- A pair counts as stopped just when its badges don't add up to its change. It's then at 0 or 20,
  and the change that's given for it is the real one.
- A tie goes to the head that's worked out for "Who wins a tie" to mark, given what was set out.

These are **proved** of any save that can be read, even one that was edited by hand, in life.stet,
family.stet, legacy.stet, names.stet and pet.stet. They're about the save that the game makes, and
not about whether the browser stores it.

- A wild chimera starts with its usual fears and no debts. An heir starts with just the fears, the
  favors and the trust that the adult before it in the save left, released or not, by the three
  rules under "Families". No favor is lost, doubled or made up, and each keeps its place and its
  ancestor.
- An heir's head likes any of its usual fears that it's born without. About anything else that it
  doesn't fear, it feels as it would from a wild egg.
- A replay holds the saved votes in order, with nothing changing between them. It stops early only
  at an offer that isn't allowed, or at an earlier chimera that isn't grown. Reusing the weeks that
  the page has already replayed gives the same as replaying them all.
- A save counts as damaged just when some of its votes or chimeras can't be replayed. The counts of
  votes replayed, of all votes and of later chimeras are right.
- A vote or a hatching keeps the album's adults, unchanged and in order, and brings back none that
  was released. **In a damaged save, that covers only the adults before the damage.** The later ones
  aren't in the album, and that vote or hatching drops them for good.
- An allowed vote is added to the votes that could be replayed, and replays as it was held. A
  hatching adds the egg that was asked for, and an heir starts with what the nest offered.
- A release from an undamaged save takes just the adult at the chosen place in the album, and
  leaves the save undamaged. The other adults and any young chimera are unchanged, down to what they
  inherited.
- The chimera to show is the young one, or else the newest adult in the album, or else none.
- The suggested name is the first of "Gerald", "Gerald 2" and so on that's free.

The compiler checks that only a hatching, a vote or a release writes to the save, and only by way of
`saving.take_step`. It's also proved that the page's step for releasing runs only after a yes to some
question.

The proofs are about calls that return, so they don't rule out a panic. They take it as given who is
awake, who is sulking, what each head loves or likes, and who is a friend. They stop at the values
that the page is handed. So these are **only tested**:

- Who naps or oversleeps, each egg's likes, what's in the basket, and which offers are allowed.
- When a head sulks, a stomach is upset or all three agree, what each deed is worth in trust, and
  how much each thing fills or burns.
- Which deal is made when several could be, and the excuses that are given.
- That a saved game still plays out as it did. Five whole saves, one for each adult, are compared
  vote by vote with a record of them in site/src/saves, and 300 more weeks with a fingerprint. The
  page opens the five, and plays one again to the same save.
- That an heir's stomach is a wild egg's, and that it gets a fresh seed.
- Writing and reading the save, also in two tabs, and that the vote on show is the last one saved.
- That one yes releases one adult, and that it's the adult whom the question named, also when
  another tab saves meanwhile. That nobody is released from a damaged save.
- That the save drops a released week once no descendant needs it.
- That the count of kinds, the heir on offer and the names that are free go by the album's adults,
  and that an unnamed egg gets the suggested name.
- When a notice of a damaged save comes and goes, also in two tabs and in a browser that's full, and
  that opening the page writes nothing.
- That every refused step is reported, and that a tab which has missed another's saves catches up
  and never writes over them, also after a refusal. A test compares the page with a plain model, in
  sessions that are drawn at random. Browsers have no lock, so two saves within a few milliseconds
  could still cross.
- That the hint comes true: the heads are heard asking as it said they would, in its order, and no
  other head asks. A test tries all that could be set out at each vote of a week, on random eggs. In
  the same way, the tip tells of a favor just when one can be called in, unless it has to warn of a
  hungry night.
- That "Who wins a tie" goes by what's set out until the talks end, and the order, the labels and
  the mark that it draws. That a result names each head that was too scared to vote. Tests read them
  in a fearful heir's week, and see who's first at each vote of the five saves.
- That a result lists every badge and every stopped pair, in order, and names the right old favor as
  still owed.
- That an inherited favor's ancestor is named, and that the album waits for the last talks.
- All that the page says and draws. Tests read back the cards, bubbles, results, figures, diary,
  endings, nest and album, and see that each screen fits a window from 320 pixels wide. The artwork
  and the animation have only been looked at, in still pictures.
- That the nest's warning is above its field and buttons, at nine widths, and that a hatching opens
  the game at the top.
- That releasing works by keyboard, and so does the first vote after a hatching.
- That a family of 100 adults plays on. Its speed was measured by hand: a vote takes about 30 ms,
  against 12 ms with none, a release takes up to 0.2 s, and the page opens in about 0.3 s.
- The difficulty. Of ten wild eggs, a simulated keeper that looks one vote ahead gets at least eight
  to fly, and one that plays at random gets none. A search, which isn't among the tests, found a way
  to fly for each of 5,000 eggs, but not every egg is known to have one. Nothing checks that an heir
  can fly.

## What the player is told

- **A head agrees aloud to the price of a fear.** Every deal that faces a fear ends with a third
  line, in which the asker agrees to pay two favors, even for a thing that it merely likes. The
  fearful head's vote moves on that line. No head comes to owe a favor that it wasn't heard offering
  or agreeing to.
- **An old favor doesn't pay for a fear.** If the asker began by calling one in, the answer says so,
  and the result and the diary name the oldest that's still owed: "Lion still owes Goat for the
  fish."
- **A result accounts for the figures.** Its badges say what each deed is worth. Under them, each
  pair that moved by less than its badges add up to gets a line, in the order of the Trust panel,
  with the end that it met and the real change: "Lion and Goat stop at 20 (+1)." A pair that lands
  exactly on an end gets none. The diary has the same lines.
- **"Who wins a tie" marks only a head that has a vote.** One that's asleep is shown behind those
  that have one. From when two things are set out until the talks end, so is an awake head that
  fears all of them, labeled "too scared". Heads without a vote keep their order of waiting. Unless
  a deal gets it to vote, the result says, as the diary does, "Lion was too scared to vote."
- **The page says when a save is damaged.** If it can't be read, the nest says so, and that hatching
  a new egg will set it aside, which moves its text to "chimera.unread". If it replays only in part,
  the page says how many of its votes could be replayed, out of how many, and, unless the chimera is
  grown, that calling a vote will drop the rest.
- Each notice stays until that hatching or vote is saved, or a sound save takes its place. So it
  stays, on every screen, while the browser refuses to save. Merely opening the page writes nothing.

## Families

While the album has an adult, the nest offers a wild egg and the heir of the newest adult there, and
shows what the heir would start with. Either egg replaces only a chimera that isn't grown, and only
then does the nest warn. With one egg or two, the warning and its "Keep" button are above the name's
field and every button that hatches. After any hatching, the game opens at the top of the page, and
Tab goes to the basket's first card.

An heir has a fresh seed, and is born as that wild egg would be, but for:

- **Fears.** Each head keeps the fears that it had after the parent's last vote, and likes any of
  its usual three that it's born without. It also gains the disliked thing that it was most often
  outvoted into, if that happened at least twice, or between equals the one that happened last. What
  it slept through, voted for or already feared doesn't count. A new fear overrides the egg's likes.
- **Favors.** Every unpaid favor passes down, between the same heads and in the same order, for as
  long as it takes. It works like any other, but isn't among the heir's "Favors earned". The Favors
  panel marks it, and the page names its ancestor with it: "the drum in Gerald's week".
- **Trust.** Each pair starts at half of what the parent's pair lacked of 20, rounded down.

An heir's diary begins with what it inherited, and from whom. The album lists every adult, newest
first, opens its diary, and counts the kinds that have been met. An adult joins it when its last
talks are over.

A save has only the keeper's choices for each chimera, and inheritance is replayed with the rest. A
save from before there were families is one wild chimera. Replay stops at the first vote that can't
be replayed, or at an earlier chimera that isn't grown, and the game opens there. The notice counts
all of the save's votes, and the later chimeras that the next vote or hatching will drop.

An unnamed egg takes the first of "Gerald", "Gerald 2", "Gerald 3" and so on that no adult in the
album has, and the name's field suggests it. A typed name is kept, apart from any spaces around it,
and saved names don't change.

## Releasing

Each adult in the album has a "Release" button. It asks first, with the adult's name and title, and
says that this can't be undone. On a yes, that adult leaves the album with its diary, the game is
saved at once, and the album stays open. The count of kinds, the heir on offer and the suggested
name go by the adults that are left.

- **No other chimera changes.** A released adult's descendants keep what they inherited, and still
  name it as their parent or ancestor.
- **So the save keeps a released adult's week, out of sight, while a descendant is replayed from
  it.** It's marked "is_released", and goes when the last of those is released or replaced. Any
  other released week is dropped at once.
- With nobody left, the save holds one nameless, released egg, which stands for no game.
- If the released adult was on show, the game shows the newest that's left, or with none, the nest
  as on a first visit. Otherwise the game stays as it was, with whatever was set out or being said.
- While there's a notice of a damaged save, the buttons are disabled, and the album says why.
- The question is withdrawn if another tab releases an adult meanwhile, if catching up brings back
  one whose release was refused, or if the save goes bad.

## Saving

- Each vote, hatching or release is saved at once. If the browser refuses, the step holds in that
  tab, and is saved with the next one that can be.
- **Every refused step is reported,** whatever was dismissed before, by a notice that shows above
  any dialog. It stays until it's dismissed, or the tab shows a game that's saved.
- **A tab that has fallen behind the save shows the newer game,** as soon as it hears of it, and at
  the latest when it's next asked for a vote, hatching or release. It drops that step and any that
  it couldn't save, and saves as usual from there.

## Limits

- A reload undoes a refused release, as it does any step that wasn't saved, and killing the browser
  can undo the latest saves.
- Playing on from a damaged save drops the later chimeras, with no copy kept.
- A released ancestor's name can be suggested again.
- Dark high-contrast mode hides the trust bars, the day's current step and the debt figures.

## Where the brief was silent

- Heads that have waited equally long go in the order of hatching: Lion, Goat, Snake.
- To give way is to change your vote. A head that's simply outvoted earns nothing, and the other
  heads can drag it into something that it fears, at a cost in trust.
- A head that gives way, or is asleep, goes on waiting, and so moves up the queue for ties.
- A head that can call in a favor speaks first, and otherwise heads ask in the order for ties. A
  favor can't be called in from a head that's asleep, or that fears the thing. The first deal ends
  the talks.
- So where two heads want a deal, the hint promises only the first, whatever
  the answers will be: "Goat will ask for a deal, and then Snake if Goat gets none."
- Every head that asks is heard, and so is an answer. The talks leave out a refusal only if the same
  asker has had that excuse already.
- Trust runs from 0 to 20, and a change that would go past either end stops there.
- If the save becomes unreadable while a game is open, that tab keeps its game. Its next vote sets
  the text aside, as a hatching would, and the notice says so.
- A save holds only each chimera's name, its egg's seed, whether it's an heir, what was set out and
  whether it was released, and is replayed when the page opens. So a change to the rules also
  changes the games that people have saved, and the tests in site/src/saves are there to say when it
  does.
- If an edit leaves an heir first in a save, it has no parent, and is replayed as wild.
- A vote after an adult's 28th can't be replayed, so the game opens on that adult, which is kept.
- A released chimera is never shown again. If a replay stops at one, the game opens on the newest
  adult before it that's left. The notice's counts include the released weeks that the save holds.
- The diary has the latest vote first, and what an heir inherited stays above that.
- With two eggs in the nest, Enter in the name's field hatches the heir.
- A name counts as taken only if it's the very same text, so "gerald" leaves "Gerald" free.
- An ancestor is known by its name alone, so two that share a name read alike.

## The code

| In site/src | What it has |
|-|-|
| rules/ | The game and its claims, with no vars or views |
| story/ | Plain functions that turn a vote into speech, faces and reports |
| saves/ | Whole weeks as they were saved, and the tests that replay them |
| art/ | The SVG drawings |
| views/, app.stet | The screens |
| game.stet | What is on the screen, and the steps that a keeper can take |
| saving.stet | Keeping the save in step with the browser and other tabs |

The page uses Stet's look, icons, dialog and tooltips, and a toast for a refused save. A result and
a notice of damage aren't toasts, since one has to stay until it's been read, and the other until
the save is mended. It leaves out extra/data_table, since the diary is prose and the album is
pictures, each in a fixed order. It leaves out extra/sortable, since picking two cards of four takes
two taps and no drag, and extra/tree_view, since no adult has two heirs that grow up. It leaves out
shortcuts, since Tab reaches the few controls.
