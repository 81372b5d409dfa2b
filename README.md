# How Polished Is That Pebble

Match the gloss of two pebbles with different shapes, colors and lighting, and see which of those you mistook for shine. The pebbles and the windows that they reflect are computed a pixel at a time, and drawn on 2D canvases.

It's written in Stet, whose pages are experimental. This one has only been tried in Chromium.

    stet run --watch    # serves it at http://127.0.0.1:8080
    stet test           # needs Node 22.15 or later, and Chromium
    stet prove
    stet release        # writes the site to site/dist

## Playing

1. Drag either pebble to turn both, or use W, A, S and D.
2. Advance or rewind the tumbler, by its slider, its buttons or the arrow keys, until the finishes seem equal.
3. Press **They match**, or Enter. Your pebble takes on the reference's shape, color and light. You can then put each difference back, and go on tumbling, without changing your answer.

A tray has twelve rounds. In three everything differs, and in one nothing does. The other eight are *trials* of one suspect: bumps, dark color or cloudy light. Each suspect is tried once on each pebble, and the strongest is then tried on both again. The next tray tries facets, speckles and sunset light.

If a suspect passes for shine, you'll stop early when your pebble wears it, and overpolish when the reference does. It's blamed if it pulled you by a step and a half on average. So few trials give a hint, and not a measurement.

Your answers are saved in the browser until you start a new tray. Pick a pebble in the tray to see its round again.

## The rules that it keeps

| Rule | Proved | Only tested |
|-|-|-|
| Equal steps have identical surface properties. | Two scenes have the same finish exactly when their steps are equal, whatever their shape, color, light or pose. Each of the 20 steps has less blur, more luster and less pitting than the one before. | That the drawing uses that finish. Sampled pixels of the two canvases agree at the match, and differ a step away. |
| The matching step is always within reach. | The tumbler can always be set to the match, and has at least four steps on each side of it. A round never starts at the match, and going straight there allows an answer. | That the slider and the buttons reach every step. |
| A trial changes only one of shape, color and lighting. | Its pebbles differ in the suspect's factor and in neither of the others, and the suspect is on the pebble that the round names. | That both pebbles share a pose, and the order of the rounds. |
| Both pebbles are then shown alike. | An answer leaves them with the same shape, color and light, with yours at the step that you chose. Tumbling or putting a difference back doesn't change the answer. | The animation, and what's drawn when it ends. |
| The tray is fair. | It takes an answer only to its next round, and that leaves earlier answers alone. A suspect isn't blamed if you missed alike on both pebbles, and is blamed, the right way round, if every pair of trials differs by three steps or more in the same direction. | That no round comes twice, sorting the trials into pairs, the totals, the charts and the wording. |

A proof says nothing about a call that panics. Saving, playing in two tabs, dragging, the keys and the layout are only tested.

## Choices

- The brief has the reveal share shape and light. This one shares color too, or a trial of color would reveal nothing.
- Your pebble starts at step 1 or 20, so the start doesn't hint at the answer. **They match** waits until you've moved the tumbler.
- The page is always dark, so that the device's theme can't change how glossy the stones look.
- It uses Stet's look, icons, dialog, toasts and shortcuts. It leaves out extra/data_table, since the results are a tray of pictures and three small charts, with nothing to sort or filter. It leaves out tabs and tooltips, since there's one screen and its results are written out.

## The code

In site/src, rules/ has the game and its claims, with no vars or views. render/ turns a pebble into pixels, and runs as Wasm in workers. state/ has the vars and the input, and views/ has the markup.
