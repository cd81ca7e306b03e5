# Reviews

## 2027-01-08, at d7d18d0
One bug was found, and it needs a slow or lost GPU. None was found in the rules for salt, pressure, pinching or stirring.

### Bug: a touch is carried out with a tool, salt or size that was chosen after it
**Input, with a slow picture.** Open the built page in Chromium on a software GPU, in a window of 1000 by 600, where a frame took about 1.2 seconds. Pause, start a new jar, choose Medium and focus the crosshair. Press 1, Enter, 2, Enter, and so on up to 5, with a quarter of a second after each Enter.
- Right answer: one row each of Copper, Nickel, Iron, Cobalt and Calcium, since each was the chosen salt when its grain was dropped.
- What it did: five rows of Calcium, with no notice.

**Input, with the GPU away for a moment,** as after a sleep. In a page test, from `open_empty_jar()`, drop a Small copper grain and let it finish. Choose Look, call `tab.lose_gpu(missing_for: 1s)`, and wait 250 ms. Touch the skin, wait a second, choose Prick, and wait four more without touching the jar.
- Right answer: the row stays `1,Copper,Small,40,Normal,41,36.5,Finished,` since the tower was only looked at.
- What it did: the tower was pricked. The row ends `Finished,Pricked`, so it's no longer fair, and that can't be undone.

In the same gap, which showed no message, a Medium copper drop and then a Large nickel one gave two rows of `Nickel,Large,100`.

### For the owner to decide
1. **Should a pinched-off part be stirred?** The ticket says "any part of a tower", and a tower includes those parts. The brief says that they get no more salt from their grain. The program follows the brief, and refuses with a notice, even where the part lives on another grain. That seems the safer reading.
2. **Should a notice cover the grains?** On a phone held sideways (740 by 360), one notice lies over nearly all of the front row's skins for five seconds, and takes the taps that are meant for them. Stir's advice to "Stir below the clip" appears in that same place. Held upright (360 by 640), two notices cover the reading and half of the instruments.
3. **Should a repeated stir show more specks?** Seven stirs of one skin in a pause take "Dissolved here" to 69, but the picture has about ten specks, since each stir's lie on the last one's. The figures are right.

### What was tried
- 60 jars of 500 random steps each, with drops, pricks, pinches and stirs, in all three solutions and with pauses and long frames. Each of some 8,700 stirs moved just the salt that it should, or was refused, and changed no pressure or wall. "Dissolved here" added up, no height fell, nothing panicked, and every jar came to rest.
- 40 lone towers of each salt at each set size, Large towers against the glass and in the middle, and 30 full jars of Large grains. Larger grains grew taller, the glass made no difference, and no grain was left without a tube.
- The built page in Chromium: stirring a grain to its end by finger at three window sizes, sorting 32 rows from three jars by every sortable column, the means, keys with Caps Lock, Shift and Ctrl, and odd values of `?jar=`.
- The panel's length before and after Stir was added, at eight window sizes, with a mouse and with a touch screen. It's the same.

No real GPU or phone was tried, and the gate wasn't run.
