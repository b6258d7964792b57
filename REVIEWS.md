# Reviews

## 2027-01-08, of a765b8d

Two bugs, both small and both in when a tool carves. Nothing was found against the three rules, Undo's two rules, routes or saves.

### Bugs

**1. While the GPU is lost, presses carve a hill that can't be seen.**

- Input: open the first hill at 880 by 520 and pause. Take the GPU away, so that the page says "The browser has lost its GPU. The hill will wait for it." With Notch, click at (440, 360), drag from (300, 300) to (600, 330), and press Z. In a test, `tab.lose_gpu(missing_for: 60s)` does it. In Chromium, I crashed the GPU's process and withheld a new adapter.
- Right answer: no rim changes. The page says that the hill will wait, and the owner has already called it a fault for a press to notch "a rim that I couldn't see" (the ticket in ba6afc6).
- What it did: in Chromium the canvas was blank, and in the test it was frozen. The click notched lip 1624 from 24 to 12, and the drag notched 28 more. All 29 were saved. Z took back only the drag, so the first notch was still there when the GPU returned.

**2. A tool goes on carving after its button is let go, if the right button is down.**

- Input: in Chromium, open the first hill at 880 by 520, pause and choose Raise. At (450, 240), press the left button, press the right one too, and let go of the left. Move to (470, 260), and let go of the right.
- Right answer: only the rim that was pressed is raised. The tool's button was up before the mouse moved, and the right button by itself carves nothing.
- What it did: it raised lip 912, and also lips 974 and 1037, by 12 each.

### For the owner to decide

README.md or the last closing note names each of these.

- **Undo can leave a lake drained, and says nothing.** On the hill of seed 4, notch lip 349, the outlet of a rose lake of 133 drops. After ten seconds it has 106. Undo puts the rim back but not one drop, since the sea has no rose, and the one step is spent. The ticket asks for the old level. On 100 new hills, I notched the outlet of each lake of four basins or more at once, and undid it ten seconds later. Of 1,331 lakes, 59 stayed low, on 15 of the hills. None did on the first hill. This is README.md's open question.
- **A tab that's never looked at stops the saving for good.** Play in one tab, open the page in a background tab, and close that unseen. The first tab, now the only one, saves no further notch. It does say so, but offers no way to keep what's done after that. This follows the rule for several tabs.
- **The hint still covers the hill's foot on a phone that's held sideways,** as at 667 by 375 or 844 by 390, and the rims under it can't be carved without zooming in.

### What was tried

- The built page in Chromium, with 131 random presses, among them keys and the wheel in mid-press, fast forward, 67 undos and 13 reloads. The save was compared with a separate model after each undo, and each color added up.
- Touch, a pinch, the crosshair, Caps Lock, two buttons at once, a dialog that opens during a press, Z under the help, two tabs, and 15 window sizes.
- Every rim at 96, with Streams on, for six minutes of fast forward. It kept its pace.
- 1,500 new hills. Each grew, showed every basin, and came back from its save.
- 160 routes against real drops, on 40 whole hills: as grown, with every rim at 1, with half at 96, and carved at random. Each had just its spillways and its room.
- Not tried: a real GPU, a real phone, or any browser but Chromium.

## 2027-01-08, of d96c900

The program is the one that was reviewed above, so this looked elsewhere. It found two more small bugs, both with the crosshair, and nothing against the three rules, Undo's two rules or what a save holds.

### Bugs

**1. After the window is resized, the preview is of one rim and Space carves another.**

- Input: in Chromium, open the first hill at 1280 by 720, and pause. Without touching the mouse, press Space to show the crosshair. Resize the window to 1000 by 600, and press Space again.
- Right answer: the card, the route and the preview are those under the crosshair, which reads "Spillways 17 → 16, Room 80 → 34". README.md says that a preview is exactly the route that the stroke then gives, and that a tool stays under the pointer however the view moves.
- What it did: the crosshair was at (500, 300), but the route and its preview began near (640, 360), and the card read "Spillways 8 → 7, Room 198 → 178". Space left that rim alone, and notched lip 991, under the crosshair, from 27 to 15.

**2. In a browser that has no WebGPU, Space carves a hill that can't be seen.**

- Input: open the page in Chromium with WebGPU unavailable, so that it says "This page needs a browser that has WebGPU." Press Space twice, and reload.
- Right answer: no rim changes, as in the first bug of the review above. That one needs a GPU that's been lost. This one needs none ever to have been found, and the mouse did no harm.
- What it did: with no hill drawn, it notched lip 991 from 27 to 15, and saved that. After the reload the notch was there, and Undo was disabled.

### For the owner to decide

- **A double click on a dialog's button carves the hill behind it.** At 880 by 520, notch lip 1624 at (440, 360), ask for a new hill, and double-click Cancel. The second click notches lip 1293, which the dialog had hidden. Z takes that back, and the first notch can no longer be undone. A double click on "Start anew" carves the new hill.
- **Back can bring up an old hill that's no longer saved, with only one tab open.** Play, go to another page, open the hill's address again in that tab, notch a rim, and go Back twice. The notch isn't shown, and the page says that it "has been opened in another tab". What's carved there isn't kept. A reload brings back the newer hill, which the notice doesn't say.
- **Holding a spring to see its route changes its color.** README.md says that a held spring shows its route. Hold the highest one still for five seconds and let go, and it's gold, since a tap has no time limit.
- **A strong stream can keep running where no route is drawn.** README.md promises a true route only on a hill at rest, and names only growth as turning one. On seed 9, with every rim at 1 and growth off, 12 lips that were no route's spillways each carried 20 drops a second after 20 minutes. With the springs gathered near the summit and no carving, 10 of 40 hills had such lips, with at most 60 drops a minute on each. None of 150 untouched hills had any.

### What was tried

- The built page in Chromium: Back and Forward, blocked storage, no WebGPU, a phone that's turned, a 4K window at three times the density, late and sliding pinches, a finger on the hill with another on the toolbar, letting go over the toolbar, keys after the Undo button has lost the focus, Ctrl with the other shortcuts, Ctrl+Shift+Z, and Ctrl+Z on a Russian layout.
- Saves made by the builds of 1d48812 and db351a8. Both opened, with every value the same.
- A day of idle play on the first hill. Its save stayed near 100 KB, and could be restored.
- The eight routes at every tick for 30 or 60 seconds, with growth off, on over 200 hills: untouched, aged, carved, and with the springs gathered. None flickered.
- 600 random presses and undos on a hill that was half an hour old. Six left a basin 3 or 4 steps low, in a large lake where other basins stood higher than before. That isn't counted as a bug.
- Every lip of ten hills. A tool can reach each, apart from up to five on a hill that lie under a spring.
- Not tried: a real GPU, a real phone, or any browser but Chromium.
