# Garden in a Jar
This web page grows the classic crystal garden for a chemistry class, without the wait or the cleanup. Each grain of salt forms a skin, draws in water and swells until its weakest wall splits, and a new length of tube hardens around the leak. Students drop grains of five salts, prick, pinch and stir the tubes, and compare the towers in a table of results.

## Run it
    stet run      # serves the page at http://127.0.0.1:8080
    stet prove    # proves the claims
    stet test     # runs the tests, which take a quarter of an hour since they draw in software

The browser needs WebGPU. A wide window needs about 640 by 360 pixels, after the browser's zoom.

## Grow a tower
1. Run `stet run`, and open http://127.0.0.1:8080. A garden is already growing there.
2. Press **New jar**, and then **Pour it away**. The jar is empty, and its clock says "Normal".
3. Choose **Copper** and **Small**, and click the middle of the jar. A grain sinks, and a blue tube starts from it.
4. Press **Fast**, and wait about 15 seconds, until the clock has passed 1:00.
5. Press **Results**. Under "Every tower" is a row like this one.

| Tower | Salt | Size | Measures | Solution | Height (mm) | Time (s) | State | Notes |
|-|-|-|-|-|-|-|-|-|
| 1 | Copper | Small | 40 | Normal | 42 | 43.1 | Finished | |

The height and the time vary by chance. About nine such towers in ten reach 26 to 43 mm, in 28 to 46 seconds, and about one in 200 isn't Finished after a minute. The other cells are always the same. On the page, **Explain** has the chemistry, a longer experiment and the keys.

## Words
- A **measure** is the unit of salt. A dissolved one is drawn as a bright **speck**.
- A **segment** is one length of tube, and its **wall** is built of one measure. A grain's first segment is its **skin**.
- A **section** is all the segments that liquid can pass between. A join makes two sections one, and a pinch parts one with a **clip**.
- A grain's **tower** is its skin and all that grew from it, whichever salt built it, with any pinched-off parts.
- The sand has three **tiers**, one behind another.
- A **reading** is the panel's figures for the segment that's pointed at, and a **row** is a tower's line in Results.

## The rules
### What always holds
These hold at every size, in every solution, and after any order of drops, bursts, joins, pricks, pinches and stirs.

1. **Each grain's salt is undissolved, inside the tubes or built into walls,** and the three add up to what it began with. Dissolved salt never turns back into crystal, and salt in a wall stays in that wall.
2. **A tube bursts where pressure most exceeds wall strength,** and only if the pressure is the greater. Apart from a skin, new tube only forms at such a split, and from that section's own salt. A burst lowers its section's pressure, and changes no other pressure and no other wall.
3. **Tubes that join share their pressure.** A join sets it to the mean of the two by their numbers of segments, rounded down, and leaves other sections alone. Besides a join or a burst, only osmosis changes a pressure.
4. **A pinched-off section gets no more salt from its grain,** or from any other that the pinch cut it off from. A pinch always parts its two sides, and they never join again, even where they touch. It moves no salt, and leaves other sections alone.
5. **A stir adds to the tubes exactly what it takes from its grain.** It changes no pressure, no wall and no other salt.
6. **A stopped section never bursts unless it's pricked or joined,** however long it waits and wherever it's pinched or stirred.
7. **A tower that has never been joined is built only of its own grain's salt,** and none of that salt is in another's walls. So a Finished tower with no note has one segment for each measure.
8. **Every wall of a tower reads the same three figures,** which are those of the grain that it grew from, and add up to that grain's measures.
9. **A tower's height never falls, and a row never changes once its jar is gone.**
10. **The jar changes only by the touches that were made on it,** each as it was when it was made, and by its own growth and grains.

### Dropping grains
- Each salt has its own color and habit of growth.
- Small, Medium and Large grains hold exactly 40, 70 and 100 measures, wherever they land. "Any" leaves it to chance, as the jar's own grains always do. The size stays chosen from jar to jar, and choosing one doesn't change the tool.
- A grain lands under the touch, in the frontmost tier that has clear sand there. Sand is clear if it's about three quarters of a skin's width or more from the middle of every other grain in that tier, landed or sinking. If no tier has any, the grain drifts to the nearest clear sand, and joins the grain beside it. So grains that are dropped on one spot all grow, however fast they come.
- A grain further back lies higher, so its tower has less room, and an "Any" grain holds more there on average. Results doesn't show the tier.
- A jar holds 16 to 40 grains, depending on its width.

### Growing and stopping
- In each twentieth of a second, osmosis adds 7 to the pressure of a section with dissolved salt, and 1 more for each such measure. A Weak solution doubles that gain, and a Strong one halves it, rounded down. Pressure never passes 2,400. A section with no dissolved salt goes slack, as fast in any solution.
- A young wall is the weakest, until it has hardened. But thickness is partly chance, so an older, thinner wall may burst first, which makes a branch.
- A trapped bubble weakens its wall, and pulls its tip upward.
- If a leak's section has a grain but nothing dissolved, the leak draws straight on the grain.
- A split scars over if it has no salt, no room or too narrow a tube, and each scar makes its wall stronger. Other tubes, the glass, the sand and the surface all take up room. A tube is too narrow once it has tapered to about a quarter of a skin's width.
- A section is **stopped** when it has dissolved salt, its pressure is 2,400, and every wall in it holds that much. So a garden can stop with salt left, as can a grain that lands just under another tube.
- Tubes join where they touch, but those in different tiers never do, even where they seem to touch.

### Pricking, pinching and stirring
- **Prick** makes a hole, which holds no pressure. A branch grows on the side that was touched, unless that's blocked. This starts a stopped section again, even a narrow one, if there's room around the hole.
- If a hole has salt to build with, but scars over for lack of room, a notice says so once, as it happens. A prick on a tube with no salt only says that there's none. If that tube has gone slack, the hole stays open, and is like any other once a join brings it salt.
- **Pinch** seals a segment off from the one that it grew from, so that its grain's salt goes elsewhere. No speck is drawn passing the clip.
- A pinched-off part may join an unrelated tube, and live on that one's salt. That tube can then never join the part's stump, or the part would get its grain's salt again. The ban spreads to all that either has joined or been pinched from, so a dead tip may keep two living tubes apart.
- **Stir** dissolves 10 measures of the grain that a tower grew from, or all that's left if that's less, whichever salt built the touched wall. They start as a cluster of specks in the touched segment, and then travel like any others. Repeated stirs' specks may overlap.
- Stirring works in a pause, on the jar's own towers, however much is dissolved already, and as often as there's grain left.
- A stir that dissolves nothing changes nothing, and a notice says why. By rule 4, that includes any stir of a pinched-off part, even one that has joined another tube. Its notice says to stir below the clip, unless the grain has all dissolved.

### Readings
- The panel counts a grain from the moment that it's dropped, and its salt is undissolved while it sinks.
- Pointing at a tube with any tool gives a reading, and lights up its section. **Look** is the tool that does nothing else.
- The bars for pressure and wall strength share one scale, which runs to 1,500, or to the larger figure if that's more.
- "Dissolved here" is all the measures dissolved in the section, from whichever grains, and Explain's exercise goes by it. The reading's "In tubes" is one grain's, on both sides of any clip.
- The title names the wall's salt, and a heading such as "Its copper grain's salt" names the tower's grain. After a join, the two may differ.
- A reading gives its tower's height, and its number if it has a row.
- Every segment of a stopped section reads "Stopped", in place of "Drawing in water" or as well as "Pinched off" or "2 grains joined", with a sentence on why and what to try. That goes as soon as it's no longer stopped, even in a pause. Such a reading fits a laptop's window, and its first figures, advice and height fit a phone's.
- A finger's or a pen's tap leaves its reading in place. A pen that hovers reads what's under it, and once it has left, the reading goes back to where it last touched. A mouse that leaves the picture clears the reading.

### Results
- Each grain that a person drops gets a row, and the rows are numbered from 1 across all jars.
- A tower's height is from the middle of its skin to the middle of its highest segment, to the nearest millimeter. Its time is from landing to its newest segment, to a tenth of a second. Halves round up, here and in the means.
- A row is "Sinking" until its grain lands. Then it's "Finished" if no section that the tower is part of has salt left, "Stopped" if all those with salt are stopped, and otherwise "Growing". One that was sinking or growing when its jar went reads "Poured away".
- Its notes say whether the tower has ever been "Pricked", "Pinched", "Joined" or "Stirred", in that order. A join is noted on the two towers that touched, and the others on the touched tower alone. A prick counts even with no salt or no room, but a refused pinch doesn't, nor does a stir that dissolves nothing.
- A tower is **fair** if it's Finished or Stopped, and has no note. So a late join can take a Finished tower out of the fair ones while its jar lasts.
- Each mix of salt, size and solution that has fair towers gets a line, with their numbers, their count and the means of their listed heights and times. "Any" is a size like the others for this, though its grains differ.
- The rows come 25 to a page, and can be sorted. **Download** always saves every row as CSV, in order of number.
- Neither a garden nor the results are saved, and the page doesn't warn before it's closed or reloaded.

### Jars and time
- The first garden is already under way, so its clock starts at 0:22. An address such as `/?jar=7` opens on the same garden in any window, though how it grows from there can vary.
- **New jar** asks for Weak, Normal or Strong water glass, starting from the present choice, and Enter accepts. The solution is fixed for that jar.
- With "Add grains for me" on, as it is until New jar turns it off, a jar adds its own grains until it's half full. Once they've all finished or stopped, it starts over in the same solution.
- A garden that anyone has touched, zoomed or paused is kept. Pointing alone doesn't keep one, so a mouse that's left on a display doesn't stop it from starting over.
- The clock always shows the jar's solution and its age, in whole seconds of the jar's time, and its minutes go on past 59. **Pause** stops that time, and **Fast** runs it four times as fast.

### Touches and notices
- A touch is made when the finger or the button lifts, with the tool, salt and size that are chosen then. It lands on the place that the latest picture had there, so a zoom or a resize doesn't move it until that has been drawn. Where tubes overlap, it lands on the one in front.
- While the GPU is slow or away, touches wait in order, and none is lost.
- Once a click or a tap has closed a dialog or a notice, a press on the jar within half a second and 50 pixels of it uses no tool. Quick touches on the jar itself all count. This rule guards only the jar, so a second tap that slips onto a control presses it, though Stet drops one in the very same spot.
- Notices hang under the clock, and a tap on one doesn't reach the jar. With the whole jar in view, they cover no skin, none of the panel, and neither the clock, Results nor the zoom buttons.
- Only the newest notice shows, and none while a dialog is open. Dismissing a notice shows the one before, if that hasn't run out.

### The view and the keyboard
- The wheel, two fingers and the buttons zoom, and a drag moves the view.
- The keys 1 to 5 choose a salt. N is Prick, P is Pinch, L is Look, S is Stir, K is Pause and F is Fast.
- Tab reaches a crosshair on the jar. The arrow keys move it, and the view too at the picture's edge, and Enter uses the tool.
- The ruler is on the left, clear of the buttons. It runs from 0 mm at the floor to 80 at the surface, with a number at every 10. If zooming takes its marks out of the picture, the numbers stay at the edge, at the right levels.
- In a high-contrast theme, every choice that's on has the theme's highlight, and the salts keep their colors.

## What's proved
The proofs cover the jar's rules, and not the page. What's drawn, shown or downloaded is only tested. So is which segment a touch lands on, and that the chosen tool, salt, size and solution are the ones used.

**Rules 1 to 9 are proved, and rule 10 is only tested.** This table has what else is proved, beside the nearest things that aren't.

| Subject | Proved | Only tested |
|-|-|-|
| Dropping | No grain gets a spot on top of another in its tier, or outside the glass. None is refused until the jar is full, and finding a spot never panics. A grain of a set size holds just that size's measures. | The sizes are 40, 70 and 100, the spots are far enough apart, a jar holds as many grains as it should, and a skin forms at its grain's spot. |
| Pressure | Pressure rises to its limit in a section with dissolved salt, and falls to nothing in one without. Short of the limit, Weak doubles the rise and Strong halves it, and neither changes the fall. A garden's solution never changes. | The gain is 7, and 1 for each measure. A jar that starts over keeps its solution. |
| Bursts | A search of a section finds a wall that's ready to split whenever there is one. | Every section is searched on every tick, and a split with room and salt does grow. |
| Walls | Of two equally thick walls with no bubble or hole, the younger is weaker until it's hard, so the older doesn't burst first. A bubble weakens its wall, and a pricked wall holds nothing. A bubble sets an unpricked tip's course upward, even from straight down. | Tips with bubbles really do climb, since a segment wanders from its course. A heading is about one unit long at most, which the proof takes for granted. |
| Joins | The sections are exactly the parts that openings connect. Tubes only join where they touch, and any two that touch are one section, or would be if nothing had been pinched. | The distance that counts as touching is right. |
| Stopping | All of a section's segments agree on whether it's stopped, and read so. A prick or a join in another section doesn't start it. | A section that's stuck at 2,400 does come to read "Stopped". |
| Prick and Pinch | They act on the touched segment alone. When a pricked wall that has salt splits, it grows a branch or is reported as having no room, and no other split is reported. Until it's joined or pinched again, a section with no grain gains no salt, and uses a measure for each segment that it grows. | Room is judged rightly, and the report becomes a notice. |
| Stir | It dissolves 10 measures of the tower's grain, or all that's left, into the touched segment, and none in a pinched-off part. It gives a notice just if it dissolves nothing, and then leaves the jar as it was. | It gives the right notice, its specks travel, and stirred towers finish sooner on average. |
| Readings | The jar's three figures add up to the salt of all its grains, sinking or landed. "Dissolved here", taken once for each section, adds up to the jar's "In tubes". A reading names its tower's grain. Where the wall still opens into that grain, a stir dissolves just the "Undissolved" that it reads, up to 10. | A reading has its tower's number. |
| Towers | A tower's height is that of its highest segment. A note goes on just the towers that it should, and is never removed. | A segment's height and a tower's time are worked out and rounded rightly. |
| Rows | Each grain that a person drops gets one row, and no other does. The numbers have no gaps. While its jar lasts, a row has its tower's height, notes and state. Afterward it keeps its last height, and isn't left sinking or growing. | A row is matched to the right tower, and has the right salt, size and solution. It keeps its notes and other figures as its jar goes, and the right rows read "Poured away". Those decide whether it's still fair. |
| Means | Each fair row counts in just one line, and no other row counts. A line's means are those of its rows, to the nearest tenth. | The lines go by salt, size and solution. |

Apart from finding a grain its spot, the proofs don't rule out a panic. A jar's width, that a drop's place is a number, and any index or sum that the compiler couldn't prove safe are checked as the page runs.

## What's only tested
No other rule above is proved. The tests cover these things too.

- **Tubes do grow.** Grains dissolve, salt flows along tubes and through joins, and a lone grain ends up as a tower. Tubes stay in the water. A bubble rides on from tip to tip, and turns a leaning one further upward than it would go alone.
- **Dropped grains do well.** Each one with open water above it gets a tube, at any pace of dropping. At every size and in every solution, grains from one spot build at least nine tenths of their salt into walls, two side by side usually join, and pricks start branches.
- **Experiments come out as they should.** On average a larger grain grows taller, and a weaker solution is quicker. The figures in Explain's experiment, and in the row above, come from real runs.
- **The page shows what's there.** Tests in Chromium look for things in the picture, and read back the panel, the clock, the ruler, the notices, the results and the download. They use a mouse, fingers and the keyboard, in windows from a phone's to a laptop's, and with the GPU away.
- **A pen and high-contrast themes work.** The scripts in test/ check those, and `stet test --scripts` runs them.

The lighting was only judged by eye. The page has only been run on a software GPU, with simulated fingers, pen and high-contrast themes.

## The code
It's all in site/src.

| Part | Modules |
|-|-|
| The rules, in whole numbers | garden, which has a part for each rule in garden/, and is built on salt, plumbing, walls and solutions |
| Longer proofs | dyes (for plumbing), clear_sand (for drops) |
| Shape and growth | tubes, shapes, flow, minerals, jar |
| Time and play | world, drops, effects, tools, readings, caretaker |
| Experiments | sizes, towers, results, means, columns |
| What to draw | picture, strokes, props |
| Shaders | crust, sprites, scenery, finish, stage |
| The page's input | choices, keys, pointing, viewpoint, crosshair, double_clicks, and inputs, which holds what's done until the next frame |
| The page | app, panel, toolbox, gauges, ruler, notebook, lesson |

A claim sits beside the code that it's about. A new tool needs an effect in tools.stet and a description in toolbox.stet, and the compiler asks for both.

A module's tests are beside it, as in garden.tests. Stirring spans several modules, so it has stirring.tests, and helpers.tests has what they all share. Tests that open the page are in page_tests/, in a file for each subject, such as zooming.tests, and their helpers are in page_tests/page.tests.

The page uses Stet's look, icons, dialog, toasts, tooltips and shortcuts, extra/zoomable's rules and buttons, and extra/data_table for the results. It leaves out the `Zoomable` frame, since moving the camera keeps the tubes sharp where enlarging the canvas wouldn't. It leaves out extra/gestures' `Taps` too, which doesn't say what its limits are, or know what the first tap closed. The gauges aren't a data table, since they're a few labeled bars and not rows to sort. On a phone, a row takes two lines in place of the table's cards, so that towers can still be compared.
