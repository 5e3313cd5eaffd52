# Three Heads, One Stomach

A web page on which you raise a chimera. Its lion, goat and snake heads share one body, and vote,
trade favors and sulk over what it does.

Name an egg and hatch it. At each breakfast, playtime, supper and bedtime, set out two or three
things from the basket and call the vote. Deals build trust between two heads, and sulks and upset
stomachs wear it down. After seven days you meet one of five adults, and with 15 trust in every
pair it flies. "How to play" has the details, and the diary has every vote. The game is saved in
your browser.

    stet run --watch    # serves the page
    stet test           # needs Node 22.15 or later, and Chromium
    stet prove
    stet release        # writes the site to site/dist

It's written in Stet, whose pages are experimental. This one has been tried only in Chromium.

## The rules that it keeps

These are **proved** of every vote. Most of them are stated in site/src/rules/charter.stet.

- **The body does only what the awake heads voted for.** A sleeping head has no vote, and the thing
  with the most votes wins. The stomach changes by that thing alone, and not at all if nobody voted.
- **A tie goes to the voter that has waited longest.** A head's wait ends when it gets its own wish,
  and otherwise grows with each vote.
- **Favors owed and favors due balance exactly.**
- **A head never votes for something that it fears without receiving a favor.** Being let off a debt
  doesn't count as receiving one.
- A head that votes against its own wish earns a favor or pays one back.
- A head never spends a favor, or goes into debt, without getting its wish.
- The stomach never holds more than its six portions.

These are **only tested**:

- That deals are made at all, who asks whom, and when a head refuses.
- That the hint comes true: the heads are heard asking as it said they would, in its order, and no
  other head asks. A test tries all that could be set out at each vote of a week, on random eggs.
- Changes of trust, sulks, naps, cured fears and what's in the basket.
- Saving and replaying a game, also in two tabs.
- All that the page says and draws. Tests read back the cards, bubbles, results, figures, diary and
  ending. The artwork and the animation have only been looked at, in still pictures.
- The difficulty. Of ten eggs, a simulated keeper that looks one vote ahead gets at least eight to
  fly, and one that plays at random gets none. Not every egg is known to be able to fly.

## Where the brief was silent

- Heads that have waited equally long go in the order of hatching: Lion, Goat, Snake.
- To give way is to change your vote. A head that's simply outvoted earns nothing, and the other
  heads can drag it into something that it fears, at a cost in trust.
- A head that gives way, or is asleep, goes on waiting, and so moves up the queue for ties.
- A head that can call in a favor speaks first, and otherwise heads ask in the order for ties. A
  favor can't be called in from a head that's asleep, or that fears the thing. The first deal ends
  the talks.
- So where two heads want a deal, the hint (`hunch` in the code) promises only the first, whatever
  the answers will be: "Goat will ask for a deal, and then Snake if Goat gets none."
- Every head that asks is heard, and so is an answer. The talks leave out a refusal only if the same
  asker has had that excuse already.
- Trust runs from 0 to 20, and a change that would go past either end stops there.
- A save holds only the name, the egg's seed and what was set out, and is replayed when the page
  opens. So a change to the rules also changes the games that people have saved.

## The code

| In site/src | What it has |
|-|-|
| rules/ | The game and its claims, with no vars or views |
| story/ | Plain functions that turn a vote into speech, faces and reports |
| art/ | The SVG drawings |
| views/, app.stet | The screens |
| game.stet | The page's state |

The page uses Stet's look, icons, dialog and tooltips. It leaves out extra/data_table, since the
diary is prose with nothing to sort, and extra/sortable, since picking two cards of four takes two
taps and no drag. It leaves out toasts, since a result has to stay until it's been read, and
shortcuts, since Tab reaches the few controls.
