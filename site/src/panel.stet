// The controls beside the jar.
import icons { Icon }
import widgets/dialog
import ./choices
import ./inputs
import ./lesson { Lesson }
import ./sizes { GrainSize }
import ./solutions { Solution }
import ./toolbox
import ./tools { Tool }

pub view Tools() {
  <section class="stack" id="tools">
    <div class="salts" role="group" aria-label="Salts">
      for nth, tool in toolbox.salts key nth { <ToolButton tool={tool}/> }
    </div>
    <div class="choices sizes" role="radiogroup" aria-label="Grain size">
      <span class="muted" aria-hidden="true">"Size"</span>
      for size in GrainSize.all {
        <Choice
          group="size"
          label={size.label}
          is_chosen={choices.size == size}
          on.choose={choices.choose_size(size)}
        />
      }
    </div>
    <div class="instruments" role="group" aria-label="Instruments">
      for nth, tool in toolbox.instruments key nth { <ToolButton tool={tool}/> }
    </div>
    <p class="muted hint">{toolbox.describe(choices.tool).hint}</p>
  </section>
}

view ToolButton(tool: Tool) {
  about = toolbox.describe(tool)

  <button
    aria-pressed={choices.tool == tool}
    on.click={choices.choose_tool(tool)}
    data-tip={about.tip}
  >
    match about.emblem {
      :swatch(mineral) => <span class="grain {mineral.name}"></span>
      :icon(drawing) => <Icon name={drawing}/>
    }
    {about.label}
  </button>
}

view Choice(group: Literal, label: Str, is_chosen: Bool, on.choose, ...input) {
  <label>
    <input type="radio" name={group} checked={is_chosen} on.change={on.choose()} .../>
    {label}
  </label>
}

pub view JarControls() {
  <footer>
    <button class="ghost small" aria-pressed={choices.is_paused} on.click={choices.toggle_pause()}>
      <Icon name={icons.pause}/>"Pause"
    </button>
    <button class="ghost small" aria-pressed={choices.is_hurried} on.click={choices.toggle_hurry()}>
      <Icon name={icons.fast_forward}/>"Fast"
    </button>
    <NewJar/>
    <label>
      <input
        type="checkbox"
        role="switch"
        checked={choices.is_sprinkling}
        on.change={choices.set_sprinkling(checked)}
      />
      "Add grains for me"
    </label>
    <Lesson/>
  </footer>
}

view NewJar() {
  // The dialog starts from the last solution that was asked for. The garden's own only changes at
  // the next frame, which doesn't come while the GPU is away.
  var last_asked_for = Solution.normal

  // The solution that's chosen in the dialog, while that's open.
  var draft: Solution? = none

  <button class="ghost small" on.click={@draft = @last_asked_for}>
    <Icon name={icons.rotate_ccw}/>"New jar"
  </button>
  if @draft is some(chosen) {
    <dialog.AlertDialog
      aria-label="Pour this garden away?"
      class="new-jar"
      on.close={@draft = none}
    >
      <form
        on.submit={
          inputs.new_jar(chosen)
          @last_asked_for = chosen
          @draft = none
        }
      >
        <h2>"Pour this garden away?"</h2>
        <p id="water-glass">"Water glass for the new jar"</p>
        <div class="choices" role="radiogroup" aria-labelledby="water-glass">
          for solution in Solution.all {
            <Choice
              group="solution"
              label={solution.label}
              is_chosen={chosen == solution}
              autofocus={chosen == solution}
              on.choose={@draft = solution}
            />
          }
        </div>
        <footer>
          <button type="button" on.click={@draft = none}>"Cancel"</button>
          <button class="primary">"Pour it away"</button>
        </footer>
      </form>
    </dialog.AlertDialog>
  }
}
