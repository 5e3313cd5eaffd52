# Reviews

## 2027-01-08, of 60b78af

Two bugs, both in a browser that has refused a save. Nothing else was found.

In the steps below, Mabel and Rumpus are harmony.json and quarrel.json in site/src/saves/weeks. To
fill the storage, run this in the page's console, and to make room, `localStorage.removeItem("junk")`.

    for (let s = "", n = 1 << 22; n; ) try { localStorage.junk = s + "x".repeat(n); s += "x".repeat(n) } catch { n >>= 1 }

### Bug 1: after one refused save, a tab that falls behind never catches up or saves again

**Input.** The save has Mabel, Rumpus and then wild Kit, with seed 1 and the vote fish pepper. Open
it in two tabs.

1. Fill the storage. In the first tab, vote on butterfly yarn. The page says that it couldn't be
   saved. Press "Dismiss", and make room again.
2. In the second tab, release Rumpus, which is saved. Leave that tab.
3. In the first tab, play the other 26 votes of Kit's week, release Mabel, and reload.

**Right answer.** At the first vote of step 3, if not before, the first tab shows the newer game,
without Rumpus, and what's played from there is saved. README.md says: "A tab that has fallen behind
the save drops the vote, hatching or release that it's asked for, and shows the newer game instead."
The ticket says the same of a release, and that a released adult "stays gone after a reload".

**What it did.** The first tab kept Rumpus in its album, and took all 26 votes and the release. It
showed "Kit the Walking Argument" and put Kit in the album. It saved none of this, though there was
room, and showed no notice. After the reload Kit was a hatchling with one vote, and Mabel was back.

A vote in the second tab does the same as the release in step 2, even the very vote that was refused.
So does a refused release in step 1. If the notice isn't dismissed it stays, but the tab still
neither catches up nor saves. Without step 2, the next vote saves everything, as it should.

### Bug 2: once the notice has been dismissed, a refused release isn't reported

**Input.** One tab. The save has Mabel and then her heir Pip, with seed 1 and no votes. Fill the
storage, vote on fish pepper, and press "Dismiss" on the notice. Vote again, release Mabel, and
reload.

**Right answer.** The page says that the release wasn't saved. README.md says: "If the browser
refuses to save a release, the page says so."

**What it did.** Mabel left the album with no notice, just as when a release is saved. After the
reload she was back. The second vote was lost without a notice too.

### For the owner to decide

README.md allows each of these, but they could hurt a keeper.

- **One bad vote in an old week costs every later adult, with no copy kept.** With the fourth vote
  of a released Mabel spoiled, and Quorum, Rumpus and Kit after her, the page opens on an empty nest.
  The notice counts "3 later chimeras", but doesn't say that two are adults. A hatching then erases
  them, though Rumpus is wild and doesn't depend on Mabel. An unreadable save is at least set aside.
  A change to the rules could do this to real saves, and so could a week that the keeper can't see.
- **A refused release comes undone at a reload,** though the ticket says that it must stay gone.
  Releasing a parent makes the save longer, so in a full browser it's refused and frees no room.
- **A released ancestor's name is given out again.** Release Gerald, whose heir is Gerald 2, and the
  next unnamed egg is Gerald. Gerald 2 is still "Child of Gerald", which now reads as the wrong one.

### What was tried

All but the last of these ran on the site that `stet release` builds, in Chromium.

- The proved rules, against a model written apart from the code, over 2,357 random votes, 102
  hatchings and 77 releases, with reloads. Winners, ties, favors, fears, trust, the stomach, what
  heirs inherit, names and the album all agreed, and the save kept no week that it didn't need.
- Double clicks on both "Release" buttons, Escape pressed and held, and clicks outside the question.
  The keyboard through an album of 30, at 320 and 1280 pixels.
- Names that are blank, invisible, emoji, half a surrogate pair, markup or 20 wide letters.
- Two tabs that both ask, a vote during a question, the back button, cleared storage, and a release
  and a vote from 0 to 50 ms apart. Each time one of those two was saved, and the save was sound.
- Saves that are cut short, unreadable twice over, unreadable in a full browser, a vote too long, or
  have odd seeds. A line of 1,000 adults opens in about a second, and a release takes as long.
- Whether an heir can fly. A search found a way for 100 eggs of each of the five recorded adults,
  even Mabel's, whose heirs start with no trust.

## 2027-01-08, a second look, of 8dffe13

One small bug, which loses nothing. The code hasn't changed since the review above, so its two bugs
are still open. They weren't tried again.

### Bug 3: "Who wins a tie" marks a head that's too scared to vote

**Input.** The save has Rumpus and then his heir Pip, with seed 3 and the vote steak boot egg. Set
out the flute and the pond, both of which Lion fears, and call the vote.

**Right answer.** The panel marks Goat, who wins this tie with Snake, or shows that Lion has no vote,
as it does for a sleeping head. README.md expects "that a tie goes to the head that 'Who wins a tie'
shows first", though it tests that only on wild chimeras, whose heads never fear all that's set out.

**What it did.** With both things set out, the panel marked Lion: "Lion waited 1, Goat waited 1,
Snake waited 0". The result then said, "A tie! Goat has waited longest, so it's the pond." Only the
diary says that Lion was too scared to vote. The winner and the hint were right. In families played
at random, this happened in 123 of 36,516 possible ties.

### For the owner to decide

- **On a phone, the only warning before a young chimera is replaced can be out of sight.** Save
  Mabel's first 27 votes and no adult, and press "New egg" in a window of 390 by 664. The screen ends
  just under "Hatch the egg", and looks like a first visit. "A new egg takes the place of Mabel" and
  "Keep Mabel" are below that, and one tap erased her week. They're also below the edge at 393 by 659
  and at 1280 by 585. With two eggs, the warning comes before the buttons.
- **On a phone, a hatching can leave the chimera off the screen.** At 360 by 640, with Rumpus in the
  album, scroll to "Hatch a wild egg" and tap it. The game opens still scrolled, on the lower cards
  and the Trust panel.
- **A release comes undone if the browser is killed just after it.** Rumpus was back after a kill at
  1 second, and stayed gone after one at 10. `stet doc storage` allows this for up to a minute.
- **In dark high-contrast mode,** the trust bars are empty, the day's plan doesn't mark the current
  step, and each head's "owes" and "due" are nearly black on black.

### What was tried

This review looked at what the page says and draws, and at older saves, long families and devices.
The first two ran by `stet eval`, and the rest on the built site in Chromium.

- All 181,440 votes that could have been called in six families of 30 generations. None panicked.
  One of each shape was read for its tip, hint, talks and result, including talks of nine lines, a
  lone voter and no voter.
- Whether fears and debts pile up until an heir can't fly. After 5, 15 and 40 careless generations,
  no head had over six fears, and a search got each of 90 heirs to 20 trust in every pair.
- 40 family saves, ten of them damaged, in this build and in e6f0106, from before releasing. The
  game, the diary and the nest read the same in both, and neither wrote to the save.
- A tab of that older build, left open while a new one released a parent. Its next vote was refused
  with a notice, and the parent stayed gone.
- Two whole weeks by touch, at 320 by 568 and 740 by 340, under Hebrew and Chinese ancestors' names.
- An album of 200 by mouse wheel, with a diary and a release far down it, at 320 and 1280 pixels.
- Enter or Space repeated and held on "New egg", Enter held on "Call the vote", dark mode, and a
  browser that blocks storage altogether.
