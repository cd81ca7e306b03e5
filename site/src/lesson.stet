// A short explanation for a class, behind a button.
import icons { Icon }
import widgets/dialog
import widgets/shortcuts
import ./keys

pub view Lesson() {
  var is_open = false

  <button class="ghost small" on.click={@is_open = true}>
    <Icon name={icons.flask_conical}/>"Explain"
  </button>
  if @is_open {
    <dialog.Dialog aria-label="How the garden grows" class="lesson" on.close={@is_open = false}>
      <h2 tabindex="-1" autofocus>"How the garden grows"</h2>
      <p>
        "The jar holds water glass, a solution of sodium silicate. A metal salt reacts with it, and "
        "forms a skin that lets water in but won't let salt out. Osmosis raises the pressure until "
        "the weakest wall splits, and the leak hardens into more tube. Young skin is weakest, and a "
        "trapped bubble stretches it and pulls it upward."
      </p>
      <p>
        "Each bright speck in a tube is one measure of salt, which is enough for one length of wall."
      </p>
      <Experiment/>
      <h3>"Things to try"</h3>
      <ul>
        <li>
          "Pause, pinch a tube, and use Look above the clip. “Dissolved here” is the most lengths "
          "that this part can grow, unless it joins another tube or already has. It may grow less, "
          "if it gets hemmed in or too narrow. Resume. Does it use all of its salt?"
        </li>
        <li>
          "Watch the pressure below a pinch. Why does it climb so high before the next burst?"
        </li>
        <li>
          "Grow two colors side by side. A gold ring marks a join. Where does each salt go next?"
        </li>
        <li>
          "Watch the pressure in a growing tower. Then stir it, and see “Dissolved here” rise. How "
          "much faster does the pressure climb? Does it finish sooner than one that's left alone?"
        </li>
      </ul>
      <details>
        <summary>"Keys"</summary>
        <p>"Tab to the jar for a crosshair. The arrow keys move it, and Enter uses the tool."</p>
        <shortcuts.Sheet commands={keys.commands()}/>
      </details>
      <footer><button on.click={@is_open = false}>"Close"</button></footer>
    </dialog.Dialog>
  }
}

view Experiment() {
  <section id="experiment">
    <h3>"An experiment: which salt grows tallest?"</h3>
    <p>"Change one thing, the salt, and keep the size and the solution the same."</p>
    <ol>
      <li>"Press New jar, and choose Normal. Then choose Copper and Medium."</li>
      <li>
        "Drop three grains well apart, and leave them to grow. Fast saves waiting. Towers vary by "
        "chance, so one isn't enough."
      </li>
      <li>"Do the same in a new jar with Cobalt, and in another with Calcium."</li>
      <li>
        "Open Results, and compare the mean heights. A tower that was pricked, pinched, joined or "
        "stirred doesn't count, so grow another in its place."
      </li>
    </ol>
    <p>
      "In one run, copper reached 55, 55 and 41 mm, for a mean of (55 + 55 + 41) ÷ 3 = 50.3 mm. "
      "Cobalt reached 36, 18 and 35 mm, for a mean of 29.7 mm. "
      "Calcium reached 58, 57 and 57 mm, for a mean of 57.3 mm. "
      "So calcium grew tallest. Your figures will differ, and if two salts' heights overlap, repeat "
      "some more before you decide."
    </p>
    <p>
      "A height is less than the ruler's reading, because the ruler starts at the floor of the jar "
      "and the grain lies on the sand. If the middle of its skin is at 7 on the ruler, and the "
      "middle of the highest length is at 53, the tower is 46 mm tall."
    </p>
    <p>
      "Next, change only the solution, and compare the times. Water crosses a skin toward the more "
      "concentrated side, and the greater the difference, the faster it goes. Stronger water glass "
      "is nearer to the concentration inside the tube, so water is drawn in more slowly."
    </p>
  </section>
}
