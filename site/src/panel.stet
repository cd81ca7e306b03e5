// The controls beside the jar.
import icons { Icon }
import widgets/dialog
import ./controls { perform }
import ./lesson { Lesson }
import ./minerals { Mineral }
import ./sizes { GrainSize }
import ./solutions { Solution }
import ./tools { Tool }

pub view Tools() {
  <section class="stack" id="tools">
    <div class="salts" role="group" aria-label="Salts">
      for mineral in Mineral.all {
        <ToolButton tool={:grain(mineral)} data-tip={formula(mineral)}>
          <span class="grain {mineral.name}"></span>
          {mineral.label}
        </ToolButton>
      }
    </div>
    <div class="choices sizes" role="radiogroup" aria-label="Grain size">
      <span class="muted" aria-hidden="true">"Size"</span>
      for size in GrainSize.all {
        <Choice
          group="size"
          label={size.label}
          is_chosen={controls.size == size}
          on.choose={perform(:choose_size(size))}
        />
      }
    </div>
    <div class="instruments" role="group" aria-label="Instruments">
      <ToolButton tool={:prick}><Icon name={icons.syringe}/>"Prick"</ToolButton>
      <ToolButton tool={:pinch}><Icon name={icons.fold_horizontal}/>"Pinch"</ToolButton>
      <ToolButton tool={:look}><Icon name={icons.gauge}/>"Look"</ToolButton>
      <ToolButton tool={:stir}><Icon name={icons.tornado}/>"Stir"</ToolButton>
    </div>
    <p class="muted hint">{hint(controls.tool)}</p>
  </section>
}

view ToolButton(tool: Tool, children: view(), ...button) {
  <button aria-pressed={controls.tool == tool} on.click={perform(:choose(tool))} ...>
    children()
  </button>
}

view Choice(group: Literal, label: Str, is_chosen: Bool, on.choose, ...input) {
  <label>
    <input type="radio" name={group} checked={is_chosen} on.change={on.choose()} .../>
    {label}
  </label>
}

table hint(tool: Tool) -> Str {
  :grain(_) => "Touch the jar to drop a grain. Drop two side by side, and their tubes may join."
  :prick    => "Touch the side of a growing tube, and a branch starts from the hole."
  :pinch    => "Touch a tube to seal off its tip. The grain's salt has to find another way out."
  :stir     => "Touch a tube to dissolve more of its grain. More salt draws in water faster."
  :look     => "Touch a tube to read it. Everything that shares its pressure lights up."
}

table formula(mineral: Mineral) -> Str {
  :copper  => "Copper sulfate, CuSO₄"
  :nickel  => "Nickel sulfate, NiSO₄"
  :iron    => "Iron(III) chloride, FeCl₃"
  :cobalt  => "Cobalt chloride, CoCl₂"
  :calcium => "Calcium chloride, CaCl₂"
}

pub view JarControls() {
  <footer>
    <button class="ghost small" aria-pressed={controls.is_paused} on.click={perform(:pause)}>
      <Icon name={icons.pause}/>"Pause"
    </button>
    <button class="ghost small" aria-pressed={controls.is_hurried} on.click={perform(:hurry)}>
      <Icon name={icons.fast_forward}/>"Fast"
    </button>
    <NewJar/>
    <label>
      <input
        type="checkbox"
        role="switch"
        checked={controls.is_sprinkling}
        on.change={perform(:sprinkle)}
      />
      "Add grains for me"
    </label>
    <Lesson/>
  </footer>
}

view NewJar() {
  // The solution that's chosen in the dialog, while that's open.
  var draft: Solution? = none

  <button class="ghost small" on.click={@draft = controls.solution}>
    <Icon name={icons.rotate_ccw}/>"New jar"
  </button>
  if @draft is some(chosen) {
    <dialog.AlertDialog
      aria-label="Pour this garden away?"
      class="new-jar"
      on.close={@draft = none}
    >
      <form
        on.submit={
          perform(:empty_jar(chosen))
          @draft = none
        }
      >
        <h2>"Pour this garden away?"</h2>
        <p id="water-glass">"Water glass for the new jar"</p>
        <div class="choices" role="radiogroup" aria-labelledby="water-glass">
          for solution in Solution.all {
            <Choice
              group="solution"
              label={solution.label}
              is_chosen={chosen == solution}
              autofocus={chosen == solution}
              on.choose={@draft = solution}
            />
          }
        </div>
        <footer>
          <button type="button" on.click={@draft = none}>"Cancel"</button>
          <button class="primary">"Pour it away"</button>
        </footer>
      </form>
    </dialog.AlertDialog>
  }
}
