// A short explanation for a class, behind a button.
import icons { Icon }
import widgets/dialog
import widgets/shortcuts
import ./controls

pub view Lesson() {
  var is_open = false

  <button class="ghost small" on.click={@is_open = true}>
    <Icon name={icons.flask_conical}/>"Explain"
  </button>
  if @is_open {
    <dialog.Dialog aria-label="How the garden grows" class="lesson" on.close={@is_open = false}>
      <h2 tabindex="-1" autofocus>"How the garden grows"</h2>
      <p>
        "The jar holds water glass, a solution of sodium silicate. A metal salt reacts with it, and "
        "forms a skin that lets water in but won't let salt out. Osmosis raises the pressure until "
        "the weakest wall splits, and the leak hardens into more tube. Young skin is weakest, and a "
        "trapped bubble stretches it and pulls it upward."
      </p>
      <p>
        "Each bright speck in a tube is one measure of salt, which is enough for one length of wall."
      </p>
      <h3>"Things to try"</h3>
      <ul>
        <li>
          "Pause, pinch a tube, and use Look above the clip. “Dissolved here” is the most lengths "
          "that this part can grow, unless it joins another tube or already has. It may grow less, "
          "if it gets hemmed in or too narrow. Resume. Does it use all of its salt?"
        </li>
        <li>
          "Watch the pressure below a pinch. Why does it climb so high before the next burst?"
        </li>
        <li>
          "Grow two colors side by side. A gold ring marks a join. Where does each salt go next?"
        </li>
      </ul>
      <details>
        <summary>"Keys"</summary>
        <p>"Tab to the jar for a crosshair. The arrow keys move it, and Enter uses the tool."</p>
        <shortcuts.Sheet commands={controls.commands()}/>
      </details>
      <footer><button on.click={@is_open = false}>"Close"</button></footer>
    </dialog.Dialog>
  }
}
