# Reviews

## 2027-01-08, at f3c32c2

There's one small bug, and four gaps for the owner to decide. All were seen in the built site, in Chromium.

### Bug

**A link fails if its address has a user name and password,** as a link to a site behind a password may.

- **Input:** in a new browser, open `http://me:pw@HOST/#tray=usual-7`, where HOST serves the site. Answer 16 and 11. Change the ending to `#tray=usual-0`, and then reload.
- **Right answer:** the first link opens its tray, and its ending leaves the address. The second asks "Start a new tray?". README.md says both, under "Sending a friend your tray".
- **What it did:** the first tray opens, but the page says "Something went wrong.", and the ending stays. The second link does nothing. The reload says "Something went wrong." again, asks nothing and stays at round 3, so a player who has answers can't open that link. No answer is lost.

### For the owner to decide

README.md or the code names each of these gaps. The worst is first.

1. **A tab left open on the version before links silently deletes a replayed tray from the notebook.** Open that version (f69e3f2) in one tab, and don't touch it again. In a tab of today's, finish `#tray=usual-7`, finish the same link again, and then finish `#tray=usual-0`. After a reload the notebook lists two trays, and not three. The replay is gone, and there's no message. README.md said only that the old version can't read such a notebook. Is it enough that this needs a tab from before the update?
2. **A replayed link counts as new evidence.** Finish `#tray=usual-7` with 16, 14, 9, 8, 8, 14, 9, 13, 18, 9, 4 and 7. Open it twice more, and give the matches that you were shown: 16, 11, 10, 7, 12, 16, 8, 10, 15, 7, 7 and 7. The bumps card says "You see past this.", with four of its five pairs answered from memory, and the list shows the average miss falling from 1.9 to 0.0. Nothing says that you've played that tray. Should the page say so, or leave a replay out of the verdicts?
3. **The page says "This one's results stay in your notebook." when the notebook couldn't be saved.** Fill the site's storage after round 6, finish the tray, press **Try these suspects again**, accept and reload. The notebook is empty. The page does also show "Your changes couldn't be saved on this device." Should the question drop its promise then?
4. **A tray from an earlier plan links to other rounds.** Finish the save in site/src/rules/older_tray.json. Its round 7 matches at step 12, but seed 7, which its link names, gives a friend step 8. Neither player is told. This needs a tray that was begun before b4c5a9f.

### Also tried, with no bug found

- **Links:** the lowest and highest seeds, 15 bad endings, leading zeros, and a page in a folder with a query. A link over the open notebook, a bad one over an open question, and Back and Forward during and after the question.
- **Saved work:** blocked storage, and going Back to a page after another tab had played on. Killing the browser with a tray part played, full or being replayed, and then opening three tabs at once, one of them by a link.
- **The proved rules:** in 24 rounds, over both sets of suspects, the labels differed only as the round said, and the tumbler started at an end and reached the match. After each answer the two pebbles were identical, pixel for pixel, at the match and not a step above it.
- **Verdicts:** 33 trays of biased, noisy answers, many with repeated seeds. After each, the tray's cards and the notebook's verdicts and list agreed with a separate model.
- **Input and layout:** the keys under the notebook and the help, and after clearing. Enter with the slider held down. Pictures of the game and a full notebook, at 1280 and 320 pixels wide.
