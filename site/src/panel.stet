// The controls beside the jar.
import icons { Icon }
import widgets/dialog
import ./controls { perform }
import ./lesson { Lesson }
import ./sizes { GrainSize }
import ./solutions { Solution }
import ./toolbox
import ./tools { Tool }

pub view Tools() {
  <section class="stack" id="tools">
    <div class="salts" role="group" aria-label="Salts">
      for nth, tool in toolbox.salts key nth { <ToolButton tool={tool}/> }
    </div>
    <div class="choices sizes" role="radiogroup" aria-label="Grain size">
      <span class="muted" aria-hidden="true">"Size"</span>
      for size in GrainSize.all {
        <Choice
          group="size"
          label={size.label}
          is_chosen={controls.size == size}
          on.choose={perform(:choose_size(size))}
        />
      }
    </div>
    <div class="instruments" role="group" aria-label="Instruments">
      for nth, tool in toolbox.instruments key nth { <ToolButton tool={tool}/> }
    </div>
    <p class="muted hint">{toolbox.describe(controls.tool).hint}</p>
  </section>
}

view ToolButton(tool: Tool) {
  about = toolbox.describe(tool)

  <button
    aria-pressed={controls.tool == tool}
    on.click={perform(:choose(tool))}
    data-tip={about.tip}
  >
    match about.emblem {
      :swatch(mineral) => <span class="grain {mineral.name}"></span>
      :icon(drawing) => <Icon name={drawing}/>
    }
    {about.label}
  </button>
}

view Choice(group: Literal, label: Str, is_chosen: Bool, on.choose, ...input) {
  <label>
    <input type="radio" name={group} checked={is_chosen} on.change={on.choose()} .../>
    {label}
  </label>
}

pub view JarControls() {
  <footer>
    <button class="ghost small" aria-pressed={controls.is_paused} on.click={perform(:pause)}>
      <Icon name={icons.pause}/>"Pause"
    </button>
    <button class="ghost small" aria-pressed={controls.is_hurried} on.click={perform(:hurry)}>
      <Icon name={icons.fast_forward}/>"Fast"
    </button>
    <NewJar/>
    <label>
      <input
        type="checkbox"
        role="switch"
        checked={controls.is_sprinkling}
        on.change={perform(:sprinkle)}
      />
      "Add grains for me"
    </label>
    <Lesson/>
  </footer>
}

view NewJar() {
  // The solution that's chosen in the dialog, while that's open.
  var draft: Solution? = none

  <button class="ghost small" on.click={@draft = controls.solution}>
    <Icon name={icons.rotate_ccw}/>"New jar"
  </button>
  if @draft is some(chosen) {
    <dialog.AlertDialog
      aria-label="Pour this garden away?"
      class="new-jar"
      on.close={@draft = none}
    >
      <form
        on.submit={
          perform(:empty_jar(chosen))
          @draft = none
        }
      >
        <h2>"Pour this garden away?"</h2>
        <p id="water-glass">"Water glass for the new jar"</p>
        <div class="choices" role="radiogroup" aria-labelledby="water-glass">
          for solution in Solution.all {
            <Choice
              group="solution"
              label={solution.label}
              is_chosen={chosen == solution}
              autofocus={chosen == solution}
              on.choose={@draft = solution}
            />
          }
        </div>
        <footer>
          <button type="button" on.click={@draft = none}>"Cancel"</button>
          <button class="primary">"Pour it away"</button>
        </footer>
      </form>
    </dialog.AlertDialog>
  }
}
