# Reviews

## 2027-01-08, at f3c32c2

There's one small bug, and four gaps for the owner to decide. All were seen in the built site, in Chromium.

### Bug

**A link fails if its address has a user name and password,** as a link to a site behind a password may.

- **Input:** in a new browser, open `http://me:pw@HOST/#tray=usual-7`, where HOST serves the site. Answer 16 and 11. Change the ending to `#tray=usual-0`, and then reload.
- **Right answer:** the first link opens its tray, and its ending leaves the address. The second asks "Start a new tray?". README.md says both, under "Sending a friend your tray".
- **What it did:** the first tray opens, but the page says "Something went wrong.", and the ending stays. The second link does nothing. The reload says "Something went wrong." again, asks nothing and stays at round 3, so a player who has answers can't open that link. No answer is lost.

### For the owner to decide

README.md or the code names each of these gaps. The worst is first.

1. **A tab left open on the version before links silently deletes a replayed tray from the notebook.** Open that version (f69e3f2) in one tab, and don't touch it again. In a tab of today's, finish `#tray=usual-7`, finish the same link again, and then finish `#tray=usual-0`. After a reload the notebook lists two trays, and not three. The replay is gone, and there's no message. README.md said only that the old version can't read such a notebook. Is it enough that this needs a tab from before the update?
2. **A replayed link counts as new evidence.** Finish `#tray=usual-7` with 16, 14, 9, 8, 8, 14, 9, 13, 18, 9, 4 and 7. Open it twice more, and give the matches that you were shown: 16, 11, 10, 7, 12, 16, 8, 10, 15, 7, 7 and 7. The bumps card says "You see past this.", with four of its five pairs answered from memory, and the list shows the average miss falling from 1.9 to 0.0. Nothing says that you've played that tray. Should the page say so, or leave a replay out of the verdicts?
3. **The page says "This one's results stay in your notebook." when the notebook couldn't be saved.** Fill the site's storage after round 6, finish the tray, press **Try these suspects again**, accept and reload. The notebook is empty. The page does also show "Your changes couldn't be saved on this device." Should the question drop its promise then?
4. **A tray from an earlier plan links to other rounds.** Finish the save in site/src/rules/older_tray.json. Its round 7 matches at step 12, but seed 7, which its link names, gives a friend step 8. Neither player is told. This needs a tray that was begun before b4c5a9f.

### Also tried, with no bug found

- **Links:** the lowest and highest seeds, 15 bad endings, leading zeros, and a page in a folder with a query. A link over the open notebook, a bad one over an open question, and Back and Forward during and after the question.
- **Saved work:** blocked storage, and going Back to a page after another tab had played on. Killing the browser with a tray part played, full or being replayed, and then opening three tabs at once, one of them by a link.
- **The proved rules:** in 24 rounds, over both sets of suspects, the labels differed only as the round said, and the tumbler started at an end and reached the match. After each answer the two pebbles were identical, pixel for pixel, at the match and not a step above it.
- **Verdicts:** 33 trays of biased, noisy answers, many with repeated seeds. After each, the tray's cards and the notebook's verdicts and list agreed with a separate model.
- **Input and layout:** the keys under the notebook and the help, and after clearing. Enter with the slider held down. Pictures of the game and a full notebook, at 1280 and 320 pixels wide.

## 2027-01-08, a second review, at 87c671a

This looked where the review above didn't. There's one small bug, and two gaps for the owner to decide. The program hasn't changed since that review, so its findings stand.

### Bug

**Every picture goes blank, with no message, when the browser's graphics restart,** as they may after a driver's reset or when a phone is short of memory.

- **Input:** in Chromium, open `#tray=usual-7`, answer 16, 11 and 10, and let round 4's pebbles come to rest. Restart the graphics process, which I did with the DevTools command `Browser.crashGpuProcess`. Wait, and then press the right arrow.
- **Right answer:** the pictures come back, or the page says "The pebble couldn't be drawn. Try reloading the page.", as it does when a worker fails to load. There's nothing to match without the reference.
- **What it did:** both pebbles, their tables and windows, the tray's pebbles and the cards' samples vanished. They were still gone 20 seconds later, and after a switch of tabs. The arrow brought back only your pebble, so **They match** was offered beside an empty reference. Turning the pebbles brings both back, but the tray's three pebbles and the samples were still missing two rounds later. A reload mends it all, and no answer is lost.

### For the owner to decide

Both follow the rules in README.md.

1. **The notebook says "You see past this." to a player who never looks at the pebbles.** Finish `#tray=usual-1`, `usual-2` and `usual-3`, answering 10 in every round. The cards for bumps and dark color both say so, though only 3 of the 36 answers were exact, and the trays' average misses are 2.8, 3.5 and 3.0. A pair's matches are within two steps, so the same answer to both always makes a small pull. Should that verdict also need small misses, or say only that the suspect doesn't pull you?
2. **A tray often blames a suspect by chance.** README.md gives 47% of trays for answers that are off at random by about two steps. A separate simulation agrees, and gives 72% for three steps, which README.md doesn't mention. The report calls itself a hint, but a card says flatly that its suspect "passed for" or "hid" so many steps. Is that hedged enough for a beginner?

### Also tried, with no bug found

- **Random play:** 1,400 keys, clicks, double clicks, second looks, links and reloads in two tabs, which gave 98 answers and 7 full trays. No answer was lost or changed, and each full tray was filed once.
- **Saved work:** a second tab that was busy, paused, frozen or had its process stopped while the first finished three trays. Killing the browser just after **Clear notebook**. Clearing the site's data under an open page, and playing on.
- **Hosting:** plain HTTP under a host name, where play, links, saving and copying all work. Losing the network in mid-tray: the tray can be finished, and if the site's files aren't cached, the next one says that its pebbles couldn't be drawn.
- **Pictures:** in 36 rounds, over both sets of suspects, steps 5 and 6 gave different pictures, and so did 15 and 16. The faintest was bumpy cream quartz under an overcast sky, by at most 3 levels in 255. Forty quick second looks left no extra workers running.
- **Input and layout:** two fingers at once, a double tap, a drag from one pebble onto the other, Caps Lock, Home, End, Page Up and the keypad's Enter. Back with the browser's page cache off, and text replaced as a page translator does it. At 22 window sizes, from 320 by 200 up, the bench never scrolled sideways, and a double click on **See what fooled you** didn't skip the report.
- **README.md's odds:** the same simulation agrees with its other figures for chance, in a tray and in the notebook.
