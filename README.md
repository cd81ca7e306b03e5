# Garden in a Jar
The classic crystal garden, without the wait or the cleanup. Each grain of salt forms a skin, draws in water and swells until its weakest wall splits, and a new length of tube hardens around the leak. Bubbles pull the tips upward, and the bright specks inside are the dissolved salt. It needs a browser with WebGPU. A wide window needs about 640 by 360 pixels, after the browser's zoom.

- **Drop** a grain of any of five salts, each with its own color and habit.
- **Prick** a wall to start a branch, or **pinch** off a tip to send its grain's salt elsewhere.
- **Stir** a tower to dissolve more of its grain, so that it draws in water faster.
- **Point** at a tube to read its pressure, its wall's strength, the salt that's dissolved there and where its grain's salt is. All that shares its pressure lights up. The bars for pressure and strength share one scale, which runs to 1,500, or to the larger figure if that's more.
- With just a keyboard, Tab to the jar for a **crosshair**. The arrow keys move it, and the view too at the picture's edge, and Enter uses the tool.
- Zoom by the wheel or two fingers, and drag to move. Pause, hurry or start a new jar. **Explain** has the chemistry, a worked experiment and the keys.
- **Results**, beside the clock, records every grain that you drop.
- In a high-contrast theme, every choice that's on has the theme's highlight, and the salts keep their colors.

Left alone, the jar adds its own grains until it's half full, and starts over once they've all finished or stopped. A garden that anyone has touched, zoomed or paused is kept. `/?jar=7` opens on the same garden in any window, though how it grows from there can vary.

    stet run      # serves it at http://127.0.0.1:8080
    stet prove    # proves the claims
    stet test     # runs the tests, which takes minutes since they draw in software

## Running an experiment
- **Grain size.** Small, Medium and Large grains hold exactly 40, 70 and 100 measures, wherever they land. Any leaves it to chance, as the jar's own grains always do.
- **Front and back.** A grain further back lies higher on the sand, so its tower has less room. An "Any" grain also holds more there, on average. Results doesn't show which tier of the sand a grain is in.
- **Solution.** New jar asks for Weak, Normal or Strong water glass, starting from the present choice, and Enter accepts its question. The solution is fixed for that jar, and kept if the jar starts over by itself. In each twentieth of a second, a section with salt gains 7 in pressure in Normal, and 1 more for each measure that's dissolved. Weak doubles that, and Strong halves it, rounded down.
- **Clock and ruler.** The jar's solution and its age in jar time always show. The marks on the glass are in millimeters, from 0 at the floor to 80 at the surface.
- **Towers.** A grain's *tower* is its skin and all the tube that grew from it, whichever salt built it, and pinched-off parts too. Its *height* is from the middle of its skin to the middle of its highest segment, to the nearest millimeter. Its *time* is from landing to its newest length, to a tenth of a second. Halves round up. Pointing at a tube gives its tower's height, and its number if it has one.
- **Results** has a row for each grain that a person drops, numbered from 1 across all jars, until the page is closed. **Download** saves them all as CSV.
  - A row is "Sinking" until its grain lands. Then it's "Finished" if no section that the tower is part of has salt left, "Stopped" if all those with salt are stopped, and otherwise "Growing". One that was sinking or growing when its jar went reads "Poured away".
  - Its notes say whether the tower has ever been "Pricked", "Pinched", "Joined" or "Stirred", in that order. A refused pinch doesn't count, nor does a stir that dissolves nothing.
  - A *fair* tower is Finished or Stopped, and has no note. Each mix of salt, size and solution that has any gets a line, with their numbers, their count and the means of their listed heights and times.

These always hold:
- A tower with no note is built only of its own grain's salt. Once it's Finished, it has one segment for each measure.
- A tower's height never falls, and a row never changes once its jar is gone.
- Every other rule holds at every size and in every solution.

## Stirring
Stir, or the key S, dissolves 10 measures of a tower's grain at once, or all that's left if that's less. They start as a cluster of specks in the segment that Look reads there, and then travel like any others.

- It uses the grain that the tower grew from, whichever salt built the touched wall. A reading's three figures are for that grain too, under a heading such as "Its copper grain's salt". The reading's title names the wall's salt, so after a join the two may differ.
- It works in a pause, on the jar's own towers, however much is dissolved already, and as often as there's grain left.
- A stir that dissolves something notes that tower alone as "Stirred". One that dissolves nothing changes nothing, and a notice says why.
- **A pinched-off part can't be stirred,** even once it has joined another tube, since it gets no more salt from its grain. The notice says to stir below the clip, unless the grain has all dissolved.
- Repeated stirs' specks may overlap, so go by the figures.

These always hold:
- What a stir adds to "In tubes" is exactly what it takes from "Undissolved".
- A stir itself changes no pressure and no wall.
- Every wall of a tower reads the same three figures for its grain, and they add up to that grain's measures.

## Touches
- A touch uses the tool, salt and size that were chosen when it was made, which is when the finger or the button lifts. It lands on the place in the jar that the latest picture had there, so a zoom or a resize doesn't move it until it has been drawn.
- While the GPU is slow or away, touches wait in order, and none is lost.
- **A double click on a dialog doesn't reach the jar.** Once a click or a tap has closed a dialog or a notice, a press on the jar within half a second and 50 pixels of it uses no tool. A later or further one works as usual, and so do quick touches on the jar itself. The rule guards only the jar, so a second tap that slips onto a control presses it.
- **Notices** hang under the clock. With the whole jar in view, they cover no skin, none of the panel, and neither the clock, Results nor the zoom buttons. Only the newest shows, and none while a dialog is open. Dismissing a notice shows the one before, if that hasn't run out. A tap on one doesn't reach the jar.

This always holds:
- The jar changes only by the touches that were made on it, each as it was when it was made, and by its own growth and grains.

## Where the brief was silent
- Neither a garden nor the results are saved, and the page doesn't warn before it's closed or reloaded.
- Pointing alone doesn't keep a garden, so a mouse that's left on a display doesn't stop it from starting over.
- Grains settle in three tiers, one behind another. Tubes in different tiers never join, even where they look as if they touch.
- A grain lands under the touch, in the frontmost tier that has clear sand there. That is about three quarters of a skin's width or more from the middle of every other grain, landed or sinking. If no tier has any, it drifts as it sinks, to the nearest clear sand, and joins the grain beside it. So grains that are dropped on one spot all grow, however fast they come.
- A grain is in the panel from the moment that it's dropped, and its salt counts as undissolved while it sinks.
- A pinch is for good: what it has parted never joins again, even where it touches. A pinched-off part may still join an unrelated tube, and live on that one's salt.
- A dead tip may keep two living tubes apart. A tube that joins a pinched-off part can never join that part's stump, or the part would get its grain's salt again. The ban spreads to all that either has joined or been pinched from.
- An older, thinner wall may burst before a younger one, since thickness is partly chance. That's what makes branches.
- A split with no room to grow into, no salt to harden or too narrow a tube just scars over. If its section has a grain but nothing dissolved, it draws straight on the grain. A tube with no dissolved salt goes slack.
- **A garden can stop with salt left.** Pressure never passes 2,400, and each scar makes its wall stronger. So a section stops if every wall is hemmed in, or nearly so, by other tubes, the glass, the sand or the surface, or is too narrow to leak. That goes for a grain that lands just under another tube, too. A tube is too narrow once it has tapered to about a quarter of a skin's width. A prick starts a stopped section again, if there's room around the hole. The branch grows on the side that was touched, unless that's blocked.
- A section is **stopped** when it has dissolved salt, its pressure is 2,400, and every wall in it holds that much. Every segment of it then reads "Stopped", in place of "Drawing in water" or as well as "Pinched off" or "2 grains joined", with a sentence on why and what to try. That goes as soon as it's no longer stopped, even during a pause.
- When a pricked wall has salt to build with, but scars over for lack of room, a notice says so once, as it happens. A prick on a tube with no salt only says that there's none. If that tube has gone slack, the hole stays open, and is like any other once a join brings it salt.
- "Dissolved here" is all the measures dissolved in the section that's pointed at, from whichever grains. The reading's "In tubes" is one grain's, on both sides of any clip. Explain's exercise uses the first, since specks can overlap.
- A finger's or a pen's tap leaves its reading in place. A pen that hovers reads what's under it, and the reading goes back to where it last touched once it has left. A mouse that leaves the picture clears the reading.
- A jar holds 16 to 40 grains, depending on its width.
- The size is only for the grains that a person drops, and choosing one doesn't change the tool. It stays chosen from jar to jar.
- The page's first garden is already under way, so its clock starts at 0:22. The clock shows whole seconds, and its minutes go on past 59.
- The ruler is on the left, clear of the buttons, and every 10 mm has a number. If zooming takes the marks out of the picture, their numbers stay at its edge, at the right levels.
- A prick is noted even on a tube with no salt or no room. A join is noted on the two towers that touched, and can take a Finished tower out of the fair ones while its jar lasts.
- "Any" is a size like the others for the means, though its grains differ. A mean's half rounds up too.
- The results come 25 to a page, and can be sorted. The download is always every row, in order of number.

## What's proved
These hold for any order of drops, bursts, joins, pricks, pinches and stirs. A *section* is all the tube that liquid can pass between, and a *segment* is one length of it.

The proofs cover the jar's rules, and not the page. What's drawn, shown or downloaded is only tested. So is which segment a touch lands on, and that the chosen tool, salt, size and solution are the ones used.

- **Each grain's salt is undissolved, inside the tubes or built into walls,** and the three always add up to what it began with. That total never changes, dissolved salt never turns back into crystal, and salt in a wall stays in that wall (salt.stet, and again for the whole jar in world.stet).
  - The panel's three figures for the jar add up to the salt of all the grains that it counts, sinking or landed (readings.stet).
  - Every wall of a tower gives the name and the three figures of the grain that the tower grew from, and they add up to that grain's measures. Where the wall still opens into that grain, a stir dissolves just the "Undissolved" that it reads, up to 10 (readings.stet and tools.stet).
- **A tube bursts where pressure most exceeds wall strength.** A wall only splits if the pressure is over its strength and no wall in its section is weaker. A search of the section finds such a wall whenever there is one. Apart from a grain's skin, new tube only forms at such a split, and from that section's own salt. A burst lowers its section's pressure, and changes no other pressure and no other wall (garden.stet).
  - That every section is searched on every tick, and that a split with room and salt does grow, are only tested.
- **Tubes that join share their pressure.** It's the same on both sides of every opening. A join sets it to the mean of the two by volume (counted in segments, and rounded down), and leaves every other section's alone. Besides that and a burst, only osmosis changes a pressure: it rises to its limit in a section that has dissolved salt, and falls to nothing in one that has none (garden.stet). The sections are exactly the parts that openings connect (plumbing.stet).
  - Tubes only join where they touch. Any two that touch are one section, or would be if nothing had been pinched (tubes.stet), so a pinch elsewhere can keep them apart. How near counts as touching is only tested.
- **A pinched-off section gets no more salt from its grain.** A pinch always parts its two sides, since tubes never form a loop, and they stay parted. In whatever it cuts off from a grain, the amount of that grain's dissolved salt never rises again. That goes for the grain that it grew from, and for any that it had joined. A pinch moves no salt, and leaves other sections as they were (garden.stet, with the longer proofs in dyes.stet).
- **Pinch and Prick act on the touched segment,** and on no other (tools.stet).
- **A stir dissolves 10 measures of its tower's own grain, or all that's left, into the touched segment.** It dissolves none in a part that's pinched off from that grain. The tubes gain exactly what the grain loses. It changes no pressure, no wall and no other salt, and notes that tower alone (garden.stet and tools.stet). A stir that dissolves nothing leaves the jar as it was and gives a notice, and no other stir gives one (tools.stet).
  - Which notice it gives, how its specks travel, and that stirred towers finish sooner on average are only tested.
- **A section that reads "Stopped" never bursts unless it's pricked or joined,** however long it waits and wherever it's pinched or stirred. A prick or a join in another section doesn't start it (garden.stet). All of a section's segments agree on whether it's stopped (garden.stet and readings.stet).
  - That a section which is stuck at 2,400 does read "Stopped" is only tested.
- **When a pricked wall that has salt splits, it grows a branch or is reported as having no room.** No other split is reported (tubes.stet).
  - What counts as room is only tested, as is the notice.
- **"Dissolved here", taken once for each section, adds up to the jar's "In tubes"** (readings.stet and garden.stet). Until it's joined or pinched again, a section with no grain loses a measure for each length that it grows, and gains none, so the figure is the most that it can grow (garden.stet).
- **Young skin is weakest,** of walls that are equally thick and have no bubble or hole, until it has fully hardened. A bubble weakens its wall, and a pricked wall holds nothing (walls.stet). A wall's age counts from when it formed, so of two such walls in a section the older doesn't burst first (garden.stet). Thickness is partly chance, so an old, thin wall can burst before a young, thick one.
- **A bubble sets its tip's course upward,** even if the tip was heading straight down, unless the wall has been pricked (shapes.stet).
  - The new segment wanders from that course by chance, and to get around things. So that tips with bubbles really do climb is only tested, as is the proof's premise that a heading is about one unit long at most.
- **No grain is given a spot on top of another in its tier, or outside the glass,** and none is refused until the jar is full. A jar that isn't full always has clear sand, so finding a spot never panics (drops.stet, with the longer proof in clear_sand.stet).
  - How far apart the spots are, how many grains fill a jar, and that a grain's skin forms at its spot are only tested.
- **A Small, Medium or Large grain holds just its size's measures,** wherever it lands (drops.stet). The figures of 40, 70 and 100 are only tested.
- **Weak doubles what a section with salt gains, and Strong halves it,** short of the limit. A section with none goes slack as fast in each, and a garden's solution never changes (garden.stet). Everything in this list is proved for every size and solution.
  - That a jar keeps its solution when it starts over is only tested.
- **A tower that has never been joined is built only of its own grain's salt,** and none of that salt is in another's walls (garden.stet). A Finished row with no note has a tower of one segment for each measure that it lists (results.stet).
  - A prick, a pinch, a join or a stir is noted on just the towers that it happens to, unless it's refused. A note is never removed (garden.stet).
- **A tower's height is that of its highest segment, and never falls** (tubes.stet, and again for each dropped grain in world.stet). How a segment's height is worked out and rounded is only tested, and so are times.
- **Each grain that a person drops gets one row, and no other grain does** (world.stet). Rows are numbered from 1 with no gaps. While its jar lasts, each has its tower's height, notes and state (results.stet and towers.stet).
  - That a row is matched to the right tower when its grain lands, its salt, size and solution, and the number in a reading are only tested.
- **A row never changes once its jar is gone,** and isn't left sinking or growing. It keeps its tower's last height (results.stet).
  - That it keeps its notes and its other figures as the jar goes, and which rows then read "Poured away", are only tested. Those decide whether it still counts as fair.
- **Each fair row counts in just one line of means, and no other row counts.** A line's means are those of its rows, to the nearest tenth (means.stet).
  - That the lines go by salt, size and solution is only tested.

Apart from finding a grain its spot, the proofs don't rule out a panic. A jar's width, that a drop's place is a number, and any index or sum that the compiler couldn't prove safe are checked as the page runs.

## What's only tested
Besides what's named above:

- That tubes do grow: grains dissolve, salt flows along the tubes and through joins, and a lone grain ends up as a tower.
- That a bubble turns a tip further upward than it would go alone, at every degree of heading. In growing towers of each mineral, bubbles ride on from tip to tip, and those tips climb more steeply.
- That every grain with open water above it gets a tube, its own or a joined one, at any pace of dropping, and that grains from one spot build at least nine tenths of their salt into walls.
- That a grain lands under the touch if the sand there is clear, as far forward as it can, and otherwise drifts to its spot without a jump. Two that are dropped side by side usually join.
- That a larger grain grows taller on average, and a weaker solution is quicker. At every size and in every solution, grains from one spot all grow, neighbors usually join and pricks start branches.
- That a jar doesn't start over while a slow tube is still growing, and that the figures in Explain's experiment come from a real run.
- The rest of the geometry: tubes stay in the water and branch on the side that was touched, a prick starts a tube that was too narrow, a touch lands on the tube in front, and no speck is drawn passing a clip.
- That touches which wait for the GPU do just what they'd have done at once, whatever is chosen, zoomed or resized after them.
- That the second half of a double click or tap does nothing to the jar, or to a control in the same spot, after each way of closing a dialog or a notice.
- That notices keep clear of the skins and the controls, in windows of many shapes.
- The page. Tests with a GPU look in the picture for the jar, each mineral's tubes, grains, dissolved salt, a stir's specks, swelling, bursts, bubbles, joins, holes and clips, read back the panel's figures, and measure its bars against them. They also drag, zoom by two fingers, turn the wheel, and use each tool by the keyboard. A stopped tube's reading has to fit a laptop's window, and its first figures, advice and height a phone's. Stir's button and hint have to add nothing to the panel's length. They read back the clock, the ruler at three zooms, the results and the download, and work through 200 rows by the keyboard in a phone's window. With `--scripts`, test/pointers.py reads a tube with a pen, and test/contrast.py looks for every choice, word, salt and bar in a dark and a light high-contrast theme.

The lighting was only judged by eye. It has only been run on a software GPU, and with simulated fingers, pen and high-contrast themes.

## The code
It's all in site/src.

| Part | Modules |
|-|-|
| The rules, in whole numbers | garden, which is built on salt, plumbing, walls and solutions |
| Longer proofs | dyes, clear_sand |
| Shape and growth | tubes, shapes, flow, minerals, jar |
| Time and play | world, drops, effects, tools, readings, caretaker |
| Experiments | sizes, towers, results, means, columns |
| What to draw | picture, strokes, props |
| Shaders | crust, sprites, scenery, finish, stage |
| The page | app, controls, viewpoint, crosshair, double_clicks, panel, gauges, ruler, notebook, lesson |

The page uses Stet's look, icons, dialog, toasts, tooltips and shortcuts, extra/zoomable's rules and buttons, and extra/data_table for the results. It leaves out the `Zoomable` frame, since moving the camera keeps the tubes sharp where enlarging the canvas wouldn't. It leaves out extra/gestures' `Taps` too, which doesn't say what its limits are, or know what the first tap closed. The gauges aren't a data table, since they're a few labeled bars and not rows to sort. On a phone, a result takes two lines in place of the table's cards, so that towers can still be compared.
