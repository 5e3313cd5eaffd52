# Reviews

## 2027-01-08, of 60b78af

Two bugs, both in a browser that has refused a save. Nothing else was found.

In the steps below, Mabel and Rumpus are harmony.json and quarrel.json in site/src/saves/weeks. To
fill the storage, run this in the page's console, and to make room, `localStorage.removeItem("junk")`.

    for (let s = "", n = 1 << 22; n; ) try { localStorage.junk = s + "x".repeat(n); s += "x".repeat(n) } catch { n >>= 1 }

### Bug 1: after one refused save, a tab that falls behind never catches up or saves again

**Input.** The save has Mabel, Rumpus and then wild Kit, with seed 1 and the vote fish pepper. Open
it in two tabs.

1. Fill the storage. In the first tab, vote on butterfly yarn. The page says that it couldn't be
   saved. Press "Dismiss", and make room again.
2. In the second tab, release Rumpus, which is saved. Leave that tab.
3. In the first tab, play the other 26 votes of Kit's week, release Mabel, and reload.

**Right answer.** At the first vote of step 3, if not before, the first tab shows the newer game,
without Rumpus, and what's played from there is saved. README.md says: "A tab that has fallen behind
the save drops the vote, hatching or release that it's asked for, and shows the newer game instead."
The ticket says the same of a release, and that a released adult "stays gone after a reload".

**What it did.** The first tab kept Rumpus in its album, and took all 26 votes and the release. It
showed "Kit the Walking Argument" and put Kit in the album. It saved none of this, though there was
room, and showed no notice. After the reload Kit was a hatchling with one vote, and Mabel was back.

A vote in the second tab does the same as the release in step 2, even the very vote that was refused.
So does a refused release in step 1. If the notice isn't dismissed it stays, but the tab still
neither catches up nor saves. Without step 2, the next vote saves everything, as it should.

### Bug 2: once the notice has been dismissed, a refused release isn't reported

**Input.** One tab. The save has Mabel and then her heir Pip, with seed 1 and no votes. Fill the
storage, vote on fish pepper, and press "Dismiss" on the notice. Vote again, release Mabel, and
reload.

**Right answer.** The page says that the release wasn't saved. README.md says: "If the browser
refuses to save a release, the page says so."

**What it did.** Mabel left the album with no notice, just as when a release is saved. After the
reload she was back. The second vote was lost without a notice too.

### For the owner to decide

README.md allows each of these, but they could hurt a keeper.

- **One bad vote in an old week costs every later adult, with no copy kept.** With the fourth vote
  of a released Mabel spoiled, and Quorum, Rumpus and Kit after her, the page opens on an empty nest.
  The notice counts "3 later chimeras", but doesn't say that two are adults. A hatching then erases
  them, though Rumpus is wild and doesn't depend on Mabel. An unreadable save is at least set aside.
  A change to the rules could do this to real saves, and so could a week that the keeper can't see.
- **A refused release comes undone at a reload,** though the ticket says that it must stay gone.
  Releasing a parent makes the save longer, so in a full browser it's refused and frees no room.
- **A released ancestor's name is given out again.** Release Gerald, whose heir is Gerald 2, and the
  next unnamed egg is Gerald. Gerald 2 is still "Child of Gerald", which now reads as the wrong one.

### What was tried

All but the last of these ran on the site that `stet release` builds, in Chromium.

- The proved rules, against a model written apart from the code, over 2,357 random votes, 102
  hatchings and 77 releases, with reloads. Winners, ties, favors, fears, trust, the stomach, what
  heirs inherit, names and the album all agreed, and the save kept no week that it didn't need.
- Double clicks on both "Release" buttons, Escape pressed and held, and clicks outside the question.
  The keyboard through an album of 30, at 320 and 1280 pixels.
- Names that are blank, invisible, emoji, half a surrogate pair, markup or 20 wide letters.
- Two tabs that both ask, a vote during a question, the back button, cleared storage, and a release
  and a vote from 0 to 50 ms apart. Each time one of those two was saved, and the save was sound.
- Saves that are cut short, unreadable twice over, unreadable in a full browser, a vote too long, or
  have odd seeds. A line of 1,000 adults opens in about a second, and a release takes as long.
- Whether an heir can fly. A search found a way for 100 eggs of each of the five recorded adults,
  even Mabel's, whose heirs start with no trust.
