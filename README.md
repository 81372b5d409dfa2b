# How Polished Is That Pebble

Match the gloss of two pebbles with different shapes, colors and lighting, and see which of those you mistook for shine. The pebbles and the windows that they reflect are computed a pixel at a time, and drawn on 2D canvases.

It's written in Stet, whose pages are experimental. This one has only been tried in Chromium.

    stet run --watch     # serves it at http://127.0.0.1:8080
    stet test --scripts  # needs Node 22.15 or later, and Chromium
    stet prove
    stet release         # writes the site to site/dist

## Playing

1. Drag either pebble to turn both, or use W, A, S and D. If your keyboard types another alphabet, use the keys in their places.
2. Advance or rewind the tumbler, by its slider, its buttons or the arrow keys, until the finishes seem equal.
3. Press **They match**, or Enter. Your pebble takes on the reference's shape, color and light. You can then put each difference back, and go on tumbling, without changing your answer.

A tray has twelve rounds. In three everything differs, and in one nothing does. The other eight are *trials* of one suspect: bumps, dark color or cloudy light. Each suspect is tried once on each pebble, and the strongest is then tried on both again. At the end, **Try three other suspects** starts a tray of facets, speckles and sunset light, and **Try these suspects again** starts another of the same three.

If a suspect passes for shine, you'll stop early when your pebble wears it, and overpolish when the reference does. It's blamed if it pulled you by a step and a half on average, and each of its finished pairs of trials pulled that same way. So one slip in a full tray of otherwise exact answers blames nothing. Still, so few trials give a hint, and not a measurement: someone whose answers are off at random by about two steps has a suspect blamed in 47% of their trays, and in 4% if they're off by about one.

Your answers are saved in the browser until you start a new tray, and a full tray's stay in the notebook. Pick a pebble in the tray to see its round again.

## Sending a friend your tray

**Copy results** ends with "Try my tray: " and a link. That's the page's address, up to any `?` or `#`, and then an ending such as `#tray=usual-7`. The word is `usual` for bumps, dark color and cloudy light, or `unusual` for the other three, and the number is the tray's seed, from 0 to 4294967295. A link carries nothing of your answers or your notebook.

Opening one starts that tray at round 1, even in a tab that's already on the page. It has the same pebbles, starts and matches, but its retrial goes to the player's own strongest suspect. If the current tray has any answers, the page asks first, and Cancel keeps it. Either way the ending leaves the address, so a reload carries on.

From then on it's a tray like any other. So if you finish a link that you've played before, or your own, the notebook files that as another tray, and counts its pairs although you've seen its matches.

If anything else follows `#tray=`, the page says "That link isn't a tray.", drops the ending and changes nothing else. Other endings are ignored.

## The notebook

**Notebook** adds your trays up. A tray is filed once, at its twelfth answer, or when the page opens on a full one that hasn't been filed. Trays are numbered from 1, and only the newest 30 are kept and counted. The notebook lists them, charts their average miss, and has a card for each of the six suspects. It's saved as the tray is, and open tabs share it. The game's keys do nothing while it's open.

A card draws its suspect's finished pairs of trials, and a pair never spans two trays. A pair's *pull* is half of: the miss with the suspect on the reference, less the miss with it on yours. The *margin* is three times the pulls' sample standard deviation, over the square root of their number. The first of these that applies is the verdict, and nothing is rounded until it's shown.

1. With under four pairs, the card says how many more it needs.
2. If the average's size is at least 1.5 and above the margin, the suspect is blamed. A full tray's report and its copied results then quote the notebook's headline.
3. If the average's size plus the margin is under 1.5, you see past it.
4. Otherwise it's not settled yet.

One slip among otherwise exact answers never gets a suspect blamed. Chance seldom does: after five trays of the same suspects, someone whose answers are off at random by about two steps has a suspect blamed in 0.9% of their notebooks. That's 4.8% if they're off by about three, and none of 20,000 simulated notebooks if they're off by about one. Verdicts may change as trays come and go.

**Clear notebook** asks first, empties it and restarts the numbers. The current tray stays, and isn't filed again. If another tab files a tray while you're being asked, nothing is cleared, and the page says so.

A notebook that can't be read starts afresh, and the page says so until you've answered a round. That doesn't cost you your tray, and an unreadable tray doesn't cost you your notebook. If the tray is full, it becomes the new notebook's tray 1, and a reload then ends the message too. A page that's already open when the save is spoiled keeps its own copy, and saves that at your next answer.

## The rules that it keeps

| Rule | Proved | Only tested |
|-|-|-|
| Equal steps have identical surface properties. | Each point that the studio shades gets the surface of its scene's step, whatever the shape, color, light or pose, and reflects the room with that surface's blur. Each of the 20 steps has less blur, more luster and less pitting than the one before. | The arithmetic from a surface to a pixel: polish adds the same reflection to every color, and brightens the highlight in all 112 looks. That each stage draws its own pebble's look and step, by sampled pixels in every round of both lineups. |
| The matching step is always within reach. | The tumbler can always be set to the match, and has at least four steps on each side of it. A round starts at one end of the range, never at the match, and however you reach the match you can give it as your answer. | That the slider and the buttons reach every step. |
| A trial changes only one of shape, color and lighting. | Until the answer, its pebbles differ in the suspect's factor and in neither of the others, and the suspect is on the pebble that the round names. The studio draws a scene from its own shape's carving, and looks up no color or light that isn't in the scene. | That a change of any one factor shows plainly in the picture, and that each suspect looks like its name. That both pebbles share a pose, are about equally sharp as they turn, and keep nothing of the last round's looks. |
| The reference's step is hidden until you answer. | The bench offers that step for display exactly when the round has been answered, and it then takes no other answer. | That the views show it no other way, since they can still read the round. Every round of both lineups is compared with one that differs only in its match. All of the markup, styles included, is the same at every step of the tumbler, under the help and after a turn. So is every picture but the reference pebble's, with the tumbler at one of the two matches. |
| Both pebbles are then shown alike. | An answer leaves them with the same shape, color and light, with yours at the step that you chose. Tumbling changes neither the look nor the answer. Putting a difference back changes just that factor, to what it was in the round, and neither the step nor the answer. | The animation, and what's drawn when it ends. |
| No round comes twice. | For every seed, a tray that's played from new never offers a round that it has had. A tray takes an answer only to its next round, leaves earlier answers alone, and records once an answer that's sent twice in a row. Each plan has three mixed rounds, a control and four mirrored pairs of trials. The retrial goes to one of the tray's own suspects, and no other is stronger. | That a suspect's strength is its average pull, and that the retrial stays with one suspect for both rounds. |
| Verdicts are fair. | A suspect has a verdict once it's been tried on both pebbles, and not before. With as many trials on each, it's blamed, the right way round, exactly when your answers to them were pulled by a step and a half on average, and every pair was pulled that way. Once it's been retried, one wrong answer can't get it blamed. Half a pair changes nothing, and nor does a round that isn't one of that suspect's trials. Blame always has two answers behind it, one on each pebble, whose misses are three steps or more apart. A planned pair's matches are closer than that. | That one slip in a full tray of exact answers blames nothing, which also needs the slip's suspect to be the one that's retried. How often chance is blamed. That nothing is blamed if your answers depend only on the start and the match, and rise by at most two steps for each of the match's. The totals, the amount that a card gives, the charts and the wording. |
| Every finished tray is filed exactly once. | The notebook takes a tray exactly when it has twelve answers and its id has never been filed, even if that tray has since been cleared or dropped. It gets the next number, and only the oldest of 30 makes way. The tray that it makes for a link has an id that it hasn't filed, even if it has had that seed. Clearing empties the notebook and restarts the numbers, or changes nothing if it has filed a tray that the copy it's shown hadn't. | That the page offers it every full tray, through reloads, second looks, other tabs, a failed save and a crash. That clearing shows it the copy that you were asked about. That the page gives each new tray such an id. |
| The notebook's verdicts depend only on the finished pairs of its kept trays. | A card's pairs are those of each kept tray in turn, each made of one trial on each pebble from that tray. Notebooks with the same pairs for a suspect give it the same verdict, and that verdict is exactly the one that the four rules above give. | The average and the margin that a card shows, its drawing, the list, the chart, the headline and the wording. How often chance is blamed. |
| One slip never gets a suspect blamed in the notebook. | If at most one answer in the kept trays is wrong, by however much, no suspect is blamed. | That the headline and the report name only suspects that are blamed. |
| A link carries only the suspects and the seed. | At any one address, trays with the same suspects and seed have the same link, whatever their answers. It reads back as just those suspects and that seed, and the tray that's made from them has both, and no answers. | That the copied results end with that link, whatever is in the notebook. Its wording, and which endings are refused. That a friend's rounds are yours, apart from the retrial. |
| Opening a link never costs an answer unless you agree. | A tray is replaced only if it's still exactly the one that the page meant to give up. | That the page asks whenever that one has answers, including those that another tab gave, that couldn't be saved, or that a crash took and are still being put back. |

The proofs stop at the rules and at what the studio draws from. None covers the vars or the views, or says anything about a call that panics or never ends.

A saved tray is checked as it's read. If it has over twelve answers, has a round that breaks the rules for its kind, or can't be read at all, the page starts a fresh one, and says so until you've answered a round. If the browser still has a readable tray from an earlier version of the page, that one opens instead, and the message calls it "an earlier one". It isn't checked against its seed, so one from an earlier plan can be finished, though its link gives today's rounds for that seed, and one that's edited by hand may repeat a round or leave a suspect with no verdict.

It's proved that `Tray.replace` gives up only the tray that it's told to. That it's told the one that you were asked about is only tested.

A browser has no lock on its storage, so if two tabs save the tray or the notebook within a few milliseconds, one change may be lost.

Saving, playing in two tabs, the keys, which way a key or a drag turns the pebbles, and the layout are only tested. The scripts in test/ try the built site with a worker that fails to load, a browser that's killed and then opened by a link, a tab that's frozen, a drag whose end goes unheard, a high-contrast theme and other keyboard layouts, and look for any sign of the reference's step.

## Choices

- The brief has the reveal share shape and light. This one shares color too, or a trial of color would reveal nothing.
- Your pebble starts at step 1 or 20, so the start doesn't hint at the answer. **They match** waits until you've moved the tumbler.
- The two matches of a pair of trials are within two steps of each other. Otherwise a player who leans toward the middle steps would be told that a disguise fooled them. The price is that someone who knows this can narrow the second match to between three and five steps.
- A pebble is drawn coarsely while it changes, and at full size once it rests. So for a moment after each move of the tumbler, yours is coarser than the reference.
- Hindi's vowel signs count as letters, so those keys go by their place too. A key that types punctuation doesn't, so on a Hebrew layout W, which types an apostrophe, does nothing.
- On a phone held sideways, the words shrink and each pebble's labels move beside it, so that the whole bench fits.
- The page is dark in any theme but a high-contrast one, so that the theme doesn't change how glossy the stones look.
- The notebook knows a tray by an id, and remembers every id that it has filed, even after it's cleared. That takes about 11 bytes a tray, and stops an old tray in another tab, or in an earlier version's save, from being filed again. The id is the tray's seed, unless a link brings back one that's been filed. The version before links can't read a notebook that has the same seed twice.
- A link's seed may begin with zeros. Nothing else is let through, not even a capital letter or a percent escape.
- An empty notebook still shows its headline and its six cards.
- It uses Stet's look, icons, dialog, toasts and shortcuts. The notebook's list is a plain table, since extra/data_table brings an opt-out from the checks on markup, even with rows of the page's own, and package.stet now refuses opt-outs. It also leaves out tabs and tooltips, since the game and the notebook are each one screen, and their results are written out.

## The code

In site/src, rules/ has the game and its claims, with no vars or views. render/ turns a pebble into pixels, and runs as Wasm in workers. state/ has the vars and the input, and views/ has the markup.
