# Reviews

## 2027-01-08, of a765b8d

Two bugs, both small and both in when a tool carves. Nothing was found against the three rules, Undo's two rules, routes or saves.

### Bugs

**1. While the GPU is lost, presses carve a hill that can't be seen.**

- Input: open the first hill at 880 by 520 and pause. Take the GPU away, so that the page says "The browser has lost its GPU. The hill will wait for it." With Notch, click at (440, 360), drag from (300, 300) to (600, 330), and press Z. In a test, `tab.lose_gpu(missing_for: 60s)` does it. In Chromium, I crashed the GPU's process and withheld a new adapter.
- Right answer: no rim changes. The page says that the hill will wait, and the owner has already called it a fault for a press to notch "a rim that I couldn't see" (the ticket in ba6afc6).
- What it did: in Chromium the canvas was blank, and in the test it was frozen. The click notched lip 1624 from 24 to 12, and the drag notched 28 more. All 29 were saved. Z took back only the drag, so the first notch was still there when the GPU returned.

**2. A tool goes on carving after its button is let go, if the right button is down.**

- Input: in Chromium, open the first hill at 880 by 520, pause and choose Raise. At (450, 240), press the left button, press the right one too, and let go of the left. Move to (470, 260), and let go of the right.
- Right answer: only the rim that was pressed is raised. The tool's button was up before the mouse moved, and the right button by itself carves nothing.
- What it did: it raised lip 912, and also lips 974 and 1037, by 12 each.

### For the owner to decide

README.md or the last closing note names each of these.

- **Undo can leave a lake drained, and says nothing.** On the hill of seed 4, notch lip 349, the outlet of a rose lake of 133 drops. After ten seconds it has 106. Undo puts the rim back but not one drop, since the sea has no rose, and the one step is spent. The ticket asks for the old level. On 100 new hills, I notched the outlet of each lake of four basins or more at once, and undid it ten seconds later. Of 1,331 lakes, 59 stayed low, on 15 of the hills. None did on the first hill. This is README.md's open question.
- **A tab that's never looked at stops the saving for good.** Play in one tab, open the page in a background tab, and close that unseen. The first tab, now the only one, saves no further notch. It does say so, but offers no way to keep what's done after that. This follows the rule for several tabs.
- **The hint still covers the hill's foot on a phone that's held sideways,** as at 667 by 375 or 844 by 390, and the rims under it can't be carved without zooming in.

### What was tried

- The built page in Chromium, with 131 random presses, among them keys and the wheel in mid-press, fast forward, 67 undos and 13 reloads. The save was compared with a separate model after each undo, and each color added up.
- Touch, a pinch, the crosshair, Caps Lock, two buttons at once, a dialog that opens during a press, Z under the help, two tabs, and 15 window sizes.
- Every rim at 96, with Streams on, for six minutes of fast forward. It kept its pace.
- 1,500 new hills. Each grew, showed every basin, and came back from its save.
- 160 routes against real drops, on 40 whole hills: as grown, with every rim at 1, with half at 96, and carved at random. Each had just its spillways and its room.
- Not tried: a real GPU, a real phone, or any browser but Chromium.
