# How Polished Is That Pebble

Match the gloss of two pebbles with different shapes, colors and lighting, and see which of those you mistook for shine. The pebbles and the windows that they reflect are computed a pixel at a time, and drawn on 2D canvases.

It's written in Stet, whose pages are experimental. This one has only been tried in Chromium.

    stet run --watch     # serves it at http://127.0.0.1:8080
    stet test --scripts  # needs Node 22.15 or later, and Chromium
    stet prove
    stet release         # writes the site to site/dist

## Playing

1. Drag either pebble to turn both, or use W, A, S and D. If your keyboard types another alphabet, use the keys in their places.
2. Advance or rewind the tumbler, by its slider, its buttons or the arrow keys, until the finishes seem equal.
3. Press **They match**, or Enter. Your pebble takes on the reference's shape, color and light. You can then put each difference back, and go on tumbling, without changing your answer.

A tray has twelve rounds. In three everything differs, and in one nothing does. The other eight are *trials* of one suspect: bumps, dark color or cloudy light. Each suspect is tried once on each pebble, and the strongest is then tried on both again. At the end, **Try three other suspects** starts a tray of facets, speckles and sunset light, and **Try these suspects again** starts another of the same three.

If a suspect passes for shine, you'll stop early when your pebble wears it, and overpolish when the reference does. It's blamed if it pulled you by a step and a half on average, and each of its finished pairs of trials pulled that same way. So one slip in a full tray of otherwise exact answers blames nothing. Still, so few trials give a hint, and not a measurement: someone whose answers are off at random by about two steps has a suspect blamed in 47% of their trays, and in 4% if they're off by about one.

Your answers are saved in the browser until you start a new tray, and a full tray's stay in the notebook. Pick a pebble in the tray to see its round again.

The question for a new tray says "This one's results stay in your notebook." only if a reload would find them there. A save that failed is tried again first. If a full tray's place in the notebook still isn't saved, it says "This one's results couldn't be saved, and may be lost." Its words follow what other tabs do while it's open.

If the browser's graphics restart, every picture comes back by itself, as it was. If either of the two pebbles isn't back in three seconds, the page says "The pebble couldn't be drawn. Try reloading the page." in its place, until it is.

## Sending a friend your tray

**Copy results** ends with "Try my tray: " and a link. That's the page's address, up to any `?` or `#`, and then an ending such as `#tray=usual-7`. The word is `usual` for bumps, dark color and cloudy light, or `unusual` for the other three, and the number is the tray's seed, from 0 to 4294967295. A link carries nothing of your answers or your notebook, and no user name or password, though one that has those opens like any other.

Opening one starts that tray at round 1, even in a tab that's already on the page. It has the same pebbles, starts and matches, but its retrial goes to the player's own strongest suspect. If the current tray has any answers, the page asks first, and Cancel keeps it. Either way the ending leaves the address, so a reload carries on.

From then on it's a tray like any other. So if you finish a link that you've played before, or your own, the notebook files that as another tray, and counts its pairs although you've seen its matches.

If anything else follows `#tray=`, the page says "That link isn't a tray.", drops the ending and changes nothing else. Other endings are ignored.

## The notebook

**Notebook** adds your trays up. A tray is filed once, at its twelfth answer, or when the page opens on a full one that hasn't been filed. Trays are numbered from 1, and only the newest 30 are kept and counted. The notebook lists them, charts their average miss, and has a card for each of the six suspects. It's saved as the tray is, and open tabs share it. The game's keys do nothing while it's open.

A card draws its suspect's finished pairs of trials, and a pair never spans two trays. A pair's *pull* is half of: the miss with the suspect on the reference, less the miss with it on yours. The *margin* is three times the pulls' sample standard deviation, over the square root of their number. The first of these that applies is the verdict, and nothing is rounded until it's shown.

1. With under four pairs, the card says how many more it needs.
2. If the average's size is at least 1.5 and above the margin, the suspect is blamed. A full tray's report and its copied results then quote the notebook's headline.
3. If the average's size plus the margin is under 1.5, the card says "This sways you little, if at all." That's no measure of how well you match, since a player who never looks is seldom swayed.
4. Otherwise it's not settled yet.

Every figure that's shown in tenths, here or in a tray, is its true value rounded to the nearest tenth, with halves going away from zero.

One slip among otherwise exact answers never gets a suspect blamed. Chance seldom does: after five trays of the same suspects, someone whose answers are off at random by about two steps has a suspect blamed in 0.9% of their notebooks. That's 4.8% if they're off by about three, and none of 20,000 simulated notebooks if they're off by about one. Verdicts may change as trays come and go.

**Clear notebook** asks first, empties it and restarts the numbers. The current tray stays, and isn't filed again. If another tab files a tray while you're being asked, nothing is cleared, and the page says so.

A notebook that can't be read starts afresh, and the page says so until you've answered a round. That doesn't cost you your tray, and an unreadable tray doesn't cost you your notebook. If the tray is full, it becomes the new notebook's tray 1, and a reload then ends the message too. A page that's already open when the save is spoiled keeps its own copy, and saves that at your next answer.

## The rules that it keeps

The proofs cover the game's rules, and what a pebble is drawn from. They don't cover the page around them: what it hands to those rules, what it shows, and what it saves. Nor do they say anything about a call that panics or never ends. So each rule here has a part that's only tested, and most have a part that's proved.

| Rule | Proved | Only tested |
|-|-|-|
| Equal steps have identical surface properties. | A pebble's surface, and how much it blurs a reflection, depend on its step alone, whatever its shape, color, light or turn. Each of the 20 steps has less blur, more luster and less pitting than the one before. | That each picture on the page is of the right pebble, at the right step. Turning a surface into pixels: polish adds the same reflection to every color, and brightens the highlight in all 112 mixes of shape, color and light. |
| The matching step is always within reach. | The tumbler can always be set to the match, which has at least four steps on each side of it. A round starts at step 1 or 20, and so never at the match. However you reach the match, you can give it as your answer. | That the slider and the buttons reach every step. |
| A trial changes only one of shape, color and lighting. | Until you answer, the two pebbles differ in the suspect's shape, color or light, and in neither of the other two. The suspect is on the pebble that the round names. A picture uses no shape, color or light but those that it's asked for. | That the page asks for the round's own, with nothing left from the last round. That the one change shows plainly, and each suspect looks like its name. That both pebbles turn together, and are about equally sharp as they do. |
| The reference's step is hidden until you answer. | The rules give the page that step to show exactly when you've answered, and the round then takes no other answer. | That the page, which can still read the step, gives it away nowhere but in the reference's picture. The tests compare the markup, styles and pictures of rounds that differ only in their match. |
| Both pebbles are then shown alike. | Your answer leaves them with the same shape, color and light, and yours at the step that you chose. Tumbling then changes only the step. Putting a difference back changes only that one thing, to what it was in the round. Neither changes your answer. | The animation, and what's drawn when it ends. |
| No round comes twice in a tray. | This holds for every seed, in a tray that's played from new. A tray takes an answer only to its next round, takes it once, and leaves earlier answers alone. It's planned with three rounds where everything differs, one where nothing does, and four pairs of trials. The last pair retries one of its own suspects, and no other is stronger. | That a suspect's strength is its average pull, and that both rounds of the retrial try the same suspect. |
| A tray's verdicts are fair. | A suspect gets a verdict once it's been tried on both pebbles, and not before. Only its own finished pairs count. It's blamed, the right way round, exactly when they pulled you by a step and a half on average, and each pulled that way. So blame takes two misses, one on each pebble, that are three steps or more apart, and a pair's matches are closer than that. Once a suspect has been retried, one wrong answer can't get it blamed. | That one slip in a full tray of exact answers blames nothing, which also needs the slip's suspect to be the one that's retried. That nothing is blamed if your answers depend only on the start and the match, and rise by at most two steps for each of the match's. How often chance is blamed. The counts in the report, the charts and the wording. |
| Every finished tray is filed exactly once. | Handed a tray, the notebook takes it exactly when it has twelve answers and has never been filed. It gets the next number, and only the oldest of 30 makes way. A tray that's been cleared or dropped still counts as filed. A link's tray is new to the notebook, even if its seed isn't. Clearing empties the notebook and restarts the numbers, or changes nothing if another tray has been filed meanwhile. | That the page hands over every full tray and saves the notebook, through reloads, second looks, other tabs and a crash, and tries again after a failed save. That no other new tray is taken for one that's been filed. That "meanwhile" starts when you're asked. |
| The notebook's verdicts depend only on the finished pairs of its kept trays. | A card has just those pairs, each made of one trial on each pebble from the same tray. Its verdict is exactly the one that the four rules above give for them. | A card's drawing, the list, the chart, the headline and the wording. How often chance is blamed. |
| One slip never gets a suspect blamed in the notebook. | If at most one answer in the kept trays is wrong, by however much, no suspect is blamed. | That the headline and the report name only suspects that are blamed. |
| A link carries only the suspects and the seed. | At any one address, trays with the same suspects and seed have the same link, whatever their answers. It reads back as those suspects and that seed, and the tray that's made from them has no answers. | That the copied results end with that link, whatever is in the notebook, and that opening it starts that tray. The link's wording, and which endings are refused. That a friend's rounds are yours, apart from the retrial. |
| Opening a link never costs an answer unless you agree. | Only the last step: told to swap one tray for a new one, the rules do so just if that tray is still the current one, with the same answers. | That the page asks before it replaces any answers, heeds Cancel, and gives up only the tray that it asked about. That includes answers that another tab gave, that couldn't be saved, or that a crash took and are still being put back. |
| A figure in tenths is its true value, rounded by one rule. | A notebook card's average and margin, a full tray's average miss and the amount on a tray's card are each rounded from the exact value to the nearest tenth, with halves going away from zero. | That the page prints those figures, each in its place and with its sign. The numbers on the chart's axis. |
| Results are said to stay in your notebook only if a reload would find them there. | Nothing. | That the question's words agree with a reload, when the storage is full, or the notebook's save is spoiled, erased, overwritten or cleared, before the question or while it's open. |
| Pictures that come back show what they would have shown anyway. | Nothing, though the compiler lets only one module draw on a canvas, and that one keeps the picture. | That each screen is the same, pixel for pixel, after a restart of the graphics during a move or after it, and that no answer changes. The message, if the pebbles don't come back. |

Saved work can still be lost in these ways:

- If two tabs save the tray or the notebook within a few milliseconds, one change may be lost, since a browser has no lock on its storage.
- If the browser can't save, the page says so. What wasn't saved goes when you reload or close it.
- A tab that's still open on the version before links can't read a notebook that has the same seed twice. It saves its own copy over it, without a word, and the replayed tray is lost. So reload such a tab before you replay a link.

A saved tray is checked as it's read. If it has over twelve answers, has a round that breaks the rules for its kind, or can't be read at all, the page starts a fresh one, and says so until you've answered a round. If the browser still has a readable tray from an earlier version of the page, that one opens instead, and the message calls it "an earlier one".

A saved tray isn't checked against its seed. So one that an earlier version began can be finished, though its link may give a friend other rounds. One that's edited by hand may repeat a round, or leave a suspect with no verdict.

Playing in two tabs, the keys, which way a key or a drag turns the pebbles, and the layout are only tested. The scripts in test/ try the built site with a worker that fails to load, graphics that restart, a browser that's killed and then opened by a link, a link with a user name and password, a tab that's frozen, a drag whose end goes unheard, a high-contrast theme and other keyboard layouts, and look for any sign of the reference's step.

## Choices

- The brief has the reveal share shape and light. This one shares color too, or a trial of color would reveal nothing.
- Your pebble starts at step 1 or 20, so the start doesn't hint at the answer. **They match** waits until you've moved the tumbler.
- The two matches of a pair of trials are within two steps of each other. Otherwise a player who leans toward the middle steps would be told that a disguise fooled them. The price is that someone who knows this can narrow the second match to between three and five steps.
- A pebble is drawn coarsely while it changes, and at full size once it rests. So for a moment after each move of the tumbler, yours is coarser than the reference.
- Hindi's vowel signs count as letters, so those keys go by their place too. A key that types punctuation doesn't, so on a Hebrew layout W, which types an apostrophe, does nothing.
- On a phone held sideways, the words shrink and each pebble's labels move beside it, so that the whole bench fits.
- The page is dark in any theme but a high-contrast one, so that the theme doesn't change how glossy the stones look.
- The notebook knows a tray by an id, and remembers every id that it has filed, even after it's cleared. That takes about 11 bytes a tray, and stops an old tray in another tab, or in an earlier version's save, from being filed again. The id is the tray's seed, unless a link brings back one that's been filed.
- A link's seed may begin with zeros. Nothing else is let through, not even a capital letter or a percent escape.
- An empty notebook still shows its headline and its six cards.
- It uses Stet's look, icons, dialog, toasts and shortcuts. The notebook's list is a plain table, since extra/data_table brings an opt-out from the checks on markup, even with rows of the page's own, and package.stet now refuses opt-outs. It also leaves out tabs and tooltips, since the game and the notebook are each one screen, and their results are written out.

## The code

In site/src, rules/ has the game and its claims, with no vars or views. render/ turns a pebble into pixels, and runs as Wasm in workers. state/ has the vars and the input, and views/ has the markup.
