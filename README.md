# How Polished Is That Pebble

This game shows you what you mistake for shine. Rock collectors judge polish from highlights, but bumps or a dark color can make a dull stone look glossy. You polish one pebble until it seems to match another, the *reference*, and then learn what misled you.

- The **tumbler** is the machine that polishes your pebble. You can run it backward as well as forward.
- A **step** is an amount of polish, from 1, which is rough, to 20, which is glassy.
- A **tray** is one game of twelve rounds, with their results.
- A **suspect** is a shape, color or light that may mislead you. The usual three are bumps, dark color and cloudy light. The unusual three are facets, speckles and sunset light.

## Running it

The page is written in Stet, whose pages are experimental, and it has only been tried in Chromium. You need Node 22.15 or later, and the tests need Chromium.

    stet run --watch     # serves the page at http://127.0.0.1:8080
    stet test --scripts  # runs the tests
    stet prove           # proves the claims
    stet release         # writes the site to site/dist

## Playing a round

1. Drag either pebble to turn both, or use W, A, S and D.
2. Move the tumbler with its slider, its buttons or the arrow keys, until the two finishes seem equal.
3. Press **They match**, or Enter. You have to have moved the tumbler first.

Your pebble then takes on the reference's shape, color and light, so that only their polish can differ. You can put each difference back, and go on tumbling. Pick a pebble in the tray to see its round again.

For example, open http://127.0.0.1:8080/#tray=usual-7. The reference is "Smooth red jasper, noon window". Your pebble is "Rippled black basalt, skylight", and starts at step 1. Move the tumbler to step 13, and press **They match**. Your pebble turns into smooth red jasper, and the page says:

> Stopped 3 steps early
>
> You chose step 13, and the reference is at step 16.

That's a *miss* of −3. Answering 17 would have overpolished by a step, which is a miss of +1.

## What a tray tells you

In three of a tray's rounds everything differs, and in one nothing does. The other eight are *trials*, in which one pebble wears one suspect. Trials come in *pairs*, with the suspect once on each pebble. Each of the three suspects gets a pair, and the strongest then gets a second, its *retrial*.

If a suspect passes for shine, you stop early when your pebble wears it, and overpolish when the reference does. So a pair's *gap* is the miss with the suspect on the reference, less the miss with it on yours, and its *pull* is half of that. Misses of +3 and −1 make a pull of 2 steps. A negative pull means that the suspect hides shine.

A tray blames a suspect if its finished pairs pulled by at least a step and a half on average, and each of them pulled that same way. So few trials give a hint, and not a measurement. If your answers are off at random by about two steps, 47% of your trays will blame something. If they're off by about one, 4% will.

When the tray is full, you can choose **Try these suspects again** or **Try three other suspects**. **Start over** begins a new tray at any time after the first answer.

## The notebook

**Notebook** adds your trays up. Each full tray is filed there once, at its twelfth answer or when the page next opens on it. Trays are numbered from 1, and only the newest 30 are kept and counted, so verdicts may change as trays come and go.

The notebook lists the trays and charts their average miss. It has a headline and a card for each of the six suspects, even when it's empty. A card draws its suspect's pulls, with their average and their *margin*. The margin is three times the pulls' sample standard deviation, over the square root of their number. The first of these rules that applies gives the card's verdict:

1. With under four pairs, the card says how many more it needs.
2. If the average's size is at least 1.5 and above the margin, the suspect is blamed. A full tray's report and its copied results then quote the notebook's headline.
3. If the average's size plus the margin is under 1.5, the card says "This sways you little, if at all." That's no measure of how well you match, since a player who never looks is seldom swayed.
4. Otherwise it's not settled yet.

Chance seldom gets a suspect blamed here. In a simulation, 20,000 players each answered five trays of the same suspects. When they were off at random by about one step, no notebook blamed anything. At two steps 0.9% did, and at three steps 4.8% did.

**Clear notebook** asks first, empties it and restarts the numbers. The current tray stays, and isn't filed again.

## Sending a friend your tray

**Copy results** ends with "Try my tray: " and a link. The link is the page's address, up to any `?` or `#`, with an ending such as `#tray=usual-7`. The word is `usual` or `unusual`. The number is the *seed* that the tray's rounds are made from, and runs from 0 to 4294967295.

Opening a link starts that tray at round 1, even in a tab that's already on the page. Your friend gets the same pebbles, starts and matches, but the retrial goes to their own strongest suspect. Whether or not the tray is opened, the ending leaves the address, so a reload carries on.

## Saving, and starting a new tray

Your tray and your notebook are saved in the browser, and all open tabs share them. The page asks before a new tray or a link replaces any answers, and Cancel keeps them.

The question says "This one's results stay in your notebook." only if a reload would find them there. A save that failed is tried again first. If a full tray's place in the notebook still isn't saved, the question says "This one's results couldn't be saved, and may be lost." Its words follow what other tabs do while it's open.

## Rare cases and limits

**Saved work can be lost in three ways.**

- If the browser can't save, the page says so, and what wasn't saved goes when you reload or close it.
- If two tabs save within a few milliseconds, one change may be lost, since a browser has no lock on its storage.
- A tab that's still running a version without links can't read a notebook that has the same seed twice. It silently saves its own copy over it, which loses the replayed tray. Reload such a tab before you replay a link.

**A save may be unreadable.** The page then starts that tray or notebook afresh, keeps the other, and says so until you've answered a round.

- A tray also counts as unreadable if it has over twelve answers, or a round that breaks the rules for its kind. If the browser has a readable tray from an earlier version of the page, that opens instead, and the message calls it "an earlier one".
- If the notebook is lost and the tray is full, that becomes the new notebook's tray 1, and a reload then ends the message too.
- A page that's already open when the notebook is spoiled keeps its own copy, and saves that at your next answer.

**A saved tray isn't checked against its seed.** One that an earlier version began can be finished, though its link may give a friend other rounds. One that's edited by hand may repeat a round, or leave a suspect with no verdict.

**Another tab may act while you're being asked.** If it changes the tray, that isn't replaced, and if it files a tray, the notebook isn't cleared. The page says so.

**A replayed link counts as another tray,** even if it's your own and you've seen its matches. The notebook tells trays apart by an id, which is the seed unless a link brings back one that's been filed. It remembers every id, even after it's cleared, so that an old tab or save can't file a tray again. That takes about 11 bytes a tray.

**Links are read strictly.** A seed may begin with zeros. If anything else follows `#tray=`, even a capital letter or a percent escape, the page says "That link isn't a tray.", drops the ending and changes nothing else. Other endings are ignored. A link with a user name and password opens like any other, but a copied link has neither.

**The browser's graphics may restart.** Every picture then comes back by itself. If either of the two pebbles isn't back in three seconds, the page says "The pebble couldn't be drawn. Try reloading the page." in its place, until it is. **They match** still works meanwhile.

**Keyboards differ.** If yours types another alphabet, use the keys in the places of W, A, S and D. Hindi's vowel signs count as letters, but punctuation doesn't, so Hebrew's W, which types an apostrophe, does nothing. The game's keys do nothing while the notebook is open.

## What's proved, and what's only tested

The proofs cover the game's rules, and what a pebble is drawn from. They say nothing about a call that panics or never ends. They don't cover the page around the rules, so what it hands to them, what it shows and what it saves are only tested.

### Pebbles and rounds

**Proved**

- A pebble's surface, and how much it blurs a reflection, depend on its step alone. Each step has less blur, more luster and less pitting than the one before.
- A picture uses no shape, color or light but those that it's asked for.
- A round starts at step 1 or 20, and its match has at least four steps on each side. You can always reach the match, and give it as your answer.
- Until you answer a trial, its pebbles differ only in the suspect's shape, color or light, and the suspect is on the pebble that the round names.
- The rules disclose the reference's step exactly when you've answered, and the round then takes no other answer.
- Your answer leaves both pebbles alike, with yours at the step that you chose. Tumbling then changes only the step, and putting a difference back restores only that one thing. Neither changes your answer.

**Only tested**

- Each picture is of the right pebble at the right step, with nothing left from the last round. After a restart of the graphics it's the same, or the page gives its message.
- Polish adds the same reflection to every color, and brightens the highlight in all 112 mixes of shape, color and light. Each suspect shows plainly, and looks like its name.
- The page, which can read the reference's step, gives it away nowhere but in the reference's picture.
- Both pebbles turn together, the way that you move them, and are about equally sharp as they do.
- The controls reach every step, and the keys, the animation, the layout and a high-contrast theme work.

### Trays

**Proved**

- For every seed, a tray is planned with the rounds described above, and no round comes twice in one that's played from new. The retrial is of one of its own suspects, and no other is stronger.
- A tray takes an answer only to its next round, takes it once, and leaves earlier answers alone.
- A suspect gets a verdict exactly when it's been tried on both pebbles. Only its own finished pairs count, and it's blamed, the right way round, exactly as the tray's rule says.
- Blame takes a trial on each pebble, with misses at least three steps apart, and a pair's matches are closer than that. Once a suspect has been retried, one wrong answer can't get it blamed.

**Only tested**

- The strongest suspect is the one with the largest average pull, and both rounds of the retrial try it.
- One slip in a full tray of otherwise exact answers blames nothing.
- Nothing is blamed if your answers depend only on the start and the match, and rise by at most two steps for each of the match's.
- The report's counts, charts and words are right, and so are the odds given above.

### The notebook and its figures

**Proved**

- The notebook takes a tray exactly when it's full and has never been filed, counting those that were cleared or dropped. The tray gets the next number, and only the oldest of 30 makes way. A link's tray is always new to it.
- Clearing empties it and restarts the numbers, or changes nothing if another tray has been filed meanwhile.
- A card has just the finished pairs of the kept trays, and no pair spans two trays. Its verdict is exactly the one that the four rules give, with nothing rounded.
- If at most one answer in the kept trays is wrong, by however much, no suspect is blamed.
- A card's average and margin, a full tray's average miss and the amount on a tray's card are rounded from their exact values to the nearest tenth, with halves going away from zero.

**Only tested**

- The page files every full tray, through reloads, second looks, other tabs, a failed save and a crash. No other new tray is taken for one that's been filed. For clearing, "meanwhile" starts when you're asked.
- The cards, the list and the chart show those figures in their places, with their signs. The chart's axis is rounded in the same way.
- The headline and the report name only suspects that are blamed, and chance is blamed as seldom as is said above.

### Links and saves

**Proved**

- At any one address, a link depends only on its tray's suspects and seed, so it carries none of your answers. It reads back as those, and the tray that's made from them has no answers.
- When the rules are told to replace a tray, they do so only if it's still the current one, with the same answers.

**Only tested**

- The copied results end with that link, whatever is in the notebook. Opening it gives a friend your rounds, and bad endings are refused.
- The page asks before it replaces any answers, and gives up only the tray that it asked about. That includes answers that another tab gave, that couldn't be saved, or that a crash took and are still being put back.
- The question's words agree with a reload, when the storage is full or the notebook's save is spoiled, erased, overwritten or cleared.
- Unreadable saves and play in two tabs work as described above.

## Choices

- The brief has the pebbles share shape and light after an answer. They share color too, or a trial of color would reveal nothing.
- Your pebble starts at one end of the range, so that the start doesn't hint at the answer.
- A pair's two matches are within two steps of each other, or a player who leans toward the middle steps would seem to be fooled. Someone who knows this can narrow the second match to between three and five steps.
- A pebble is drawn coarsely while it changes, and at full size once it rests. So just after a move of the tumbler, yours is coarser than the reference.
- The page is dark in any theme but a high-contrast one, so that the theme doesn't change how glossy the stones look.
- On a phone held sideways, the words shrink and the labels move beside the pebbles, so that the whole bench fits.
- The page uses Stet's look, icons, dialog, toasts and shortcuts. It leaves out extra/data_table, which needs an opt-out from the checks on markup that package.stet refuses. It leaves out tabs and tooltips, since the game and the notebook are each one screen, with their results written out.

## A guide to the code

The page starts at site/src/app.stet, and there are four folders beside that.

- **rules/** has the game and its claims, with no vars or views. Read `rounds`, `plan` and `tray` first. `blame` has the words for judging a suspect, `evidence` has a tray's rule, and `tally` has the notebook's. `figures` keeps numbers exact until they're printed or drawn.
- **render/** computes the pictures a pixel at a time, starting from `studio`. It runs as Wasm in workers.
- **state/** has the vars and the input. `game` runs the bench, `new_tray` asks about a new tray, and `address` opens links. `saved_tray` and `filing` keep the two saves, and `loss_notice` tells of one that can't be read.
- **views/** has the markup and its styles. `wording` describes a round, and `conclusions` a suspect. Only `easel` may draw on a canvas.

A module's tests are in the .tests file beside it, and site/src/helpers.tests has the players and steps that they share. Spec functions and the tests' models repeat the code that they check on purpose, so don't merge them with it. The scripts in test/ try the built site in Chromium, for what a page test can't do, such as killing the browser or restarting its graphics.

If you change a type that's saved, run `stet accept`.
