# Reviews
Both reviews' bugs have since been fixed, and their questions settled. README.md has the rules as they are today.

## 2027-01-08, second review, at 6cac9ab
This one looked where the review below didn't, mostly at the built page in Chromium. One bug was found, and it needs a high-contrast theme. The code hasn't changed, so that review's bug and questions are still open.

### Bug: in a high-contrast theme, the chosen size and solution don't show
**Input.** Open the built page at 1000 by 700 with `forced-colors: active`, as a Windows contrast theme sets it (in Chromium's DevTools, Rendering, "Emulate CSS media feature forced-colors"), and a dark color scheme. Click Large, Pinch and Pause. Then click New jar, and Weak.
- Right answer: Large and Weak are marked as chosen, and every button can be read. A student has to know the size before a drop, and the solution is fixed for the whole jar.
- What it did: Any, Small, Medium and Large all look the same, and so do Weak, Normal and Strong. The labels of Pinch and Pause, being pressed, are black on dark teal and can barely be read. The salts' colors and all of the gauges' bars are gone, though their figures remain.

With a light scheme the pressed buttons can be read, but the size is still unmarked and the bars are still gone.

### For the owner to decide
1. **Should a double click on a dialog's button reach the jar?** The first click closes the dialog, and the second uses the tool on whatever was under it. At 1280 by 720, a double click on Pour it away, Cancel or either Close dropped a grain, which gets a row for good. With Prick chosen, one on Cancel turned a fair `Finished,` row into `Finished,Pricked`. Double taps did it too. Browsers usually behave so, but here it can't be undone.
2. **Should the reading say whose grain it shows?** Drop a Small and a Large copper grain side by side, and stir the Small one until it's all dissolved. In three jars of four, its tower then had a wall that read like "Tower 1 … Its grain's salt: Undissolved 74", while a stir there said "That tower grew from copper, and its grain has all dissolved." README.md allows this, since the wall is of the other grain's salt. But when both are copper, the page just seems to contradict itself.
3. **Should a grain's row affect its result?** Results doesn't show the row. Three grains on one spot land front, middle and back, and were all fair in each of 60 jars.
   - Large calcium's mean heights were 70.6, 68.0 and 64.5 mm, the back row's sand being 6 mm nearer the surface. For the other salts, the rows differed by about 3 mm at most.
   - "Any" grains held 79, 100 and 123 measures on average, though README.md says that Any leaves it to chance.
4. **Should two presses of Enter pour a garden away?** On New jar, the first opens the question and the second accepts it. Growing rows are then "Poured away". Holding Enter is safe.
5. **Should the jar survive a large browser zoom?** In a wide window, the panel always takes 300 pixels. At 427 by 240 (1280 by 720 at 300%) the picture is 127 wide. At 320 by 180 (400%) it's 20 wide, and the Results button is nearly all cut off.

### What was tried
Drawing was switched off between screenshots, so that the page ran at 60 frames a second.
- An hour of jar time left alone. It started over 14 times, about every four minutes, and its memory stayed at 3 MB.
- A full jar of 39 Large grains with 160 touches of Stir and 300 of Pinch, on Fast. It kept over 50 frames a second. With the processor slowed four times, a full jar kept about 30, and only Fast with hundreds of pinches took it below 10.
- Killing Chromium's GPU process. The garden came back, and its clock went on.
- Paging, sorting and downloading Results while 39 towers grew. The page, the order and the focus all held.
- Shortcuts inside a dialog, clicks outside one, disabled zoom buttons, drags that end outside the picture, a long press, two fingers, turning a phone, and seven window sizes from 320 by 180 to 2560 by 700.
- 1,800 grains dropped late among the jar's own towers, in 300 jars. Every jar came to rest, and no tower was stopped by a neighbor while still counting as fair.

No real GPU, phone, contrast theme or screen reader was tried, and the gate wasn't run.

## 2027-01-08, at d7d18d0
One bug was found, and it needs a slow or lost GPU. None was found in the rules for salt, pressure, pinching or stirring.

### Bug: a touch is carried out with a tool, salt or size that was chosen after it
**Input, with a slow picture.** Open the built page in Chromium on a software GPU, in a window of 1000 by 600, where a frame took about 1.2 seconds. Pause, start a new jar, choose Medium and focus the crosshair. Press 1, Enter, 2, Enter, and so on up to 5, with a quarter of a second after each Enter.
- Right answer: one row each of Copper, Nickel, Iron, Cobalt and Calcium, since each was the chosen salt when its grain was dropped.
- What it did: five rows of Calcium, with no notice.

**Input, with the GPU away for a moment,** as after a sleep. In a page test, from `open_empty_jar()`, drop a Small copper grain and let it finish. Choose Look, call `tab.lose_gpu(missing_for: 1s)`, and wait 250 ms. Touch the skin, wait a second, choose Prick, and wait four more without touching the jar.
- Right answer: the row stays `1,Copper,Small,40,Normal,41,36.5,Finished,` since the tower was only looked at.
- What it did: the tower was pricked. The row ends `Finished,Pricked`, so it's no longer fair, and that can't be undone.

In the same gap, which showed no message, a Medium copper drop and then a Large nickel one gave two rows of `Nickel,Large,100`.

### For the owner to decide
1. **Should a pinched-off part be stirred?** The ticket says "any part of a tower", and a tower includes those parts. The brief says that they get no more salt from their grain. The program follows the brief, and refuses with a notice, even where the part lives on another grain. That seems the safer reading.
2. **Should a notice cover the grains?** On a phone held sideways (740 by 360), one notice lies over nearly all of the front row's skins for five seconds, and takes the taps that are meant for them. Stir's advice to "Stir below the clip" appears in that same place. Held upright (360 by 640), two notices cover the reading and half of the instruments.
3. **Should a repeated stir show more specks?** Seven stirs of one skin in a pause take "Dissolved here" to 69, but the picture has about ten specks, since each stir's lie on the last one's. The figures are right.

### What was tried
- 60 jars of 500 random steps each, with drops, pricks, pinches and stirs, in all three solutions and with pauses and long frames. Each of some 8,700 stirs moved just the salt that it should, or was refused, and changed no pressure or wall. "Dissolved here" added up, no height fell, nothing panicked, and every jar came to rest.
- 40 lone towers of each salt at each set size, Large towers against the glass and in the middle, and 30 full jars of Large grains. Larger grains grew taller, the glass made no difference, and no grain was left without a tube.
- The built page in Chromium: stirring a grain to its end by finger at three window sizes, sorting 32 rows from three jars by every sortable column, the means, keys with Caps Lock, Shift and Ctrl, and odd values of `?jar=`.
- The panel's length before and after Stir was added, at eight window sizes, with a mouse and with a touch screen. It's the same.

No real GPU or phone was tried, and the gate wasn't run.
