// The controls beside the jar.
import icons { Icon }
import widgets/dialog
import ./controls { perform }
import ./lesson { Lesson }
import ./minerals { Mineral }
import ./sizes { GrainSize }
import ./tools { Tool }

pub view Tools() {
  <section class="stack">
    <div class="salts" role="group" aria-label="Salts">
      for mineral in Mineral.all {
        <ToolButton tool={:grain(mineral)} data-tip={formula(mineral)}>
          <span class="grain {mineral.name}"></span>
          {mineral.label}
        </ToolButton>
      }
    </div>
    <div class="choices" role="radiogroup" aria-label="Grain size">
      <span class="muted" aria-hidden="true">"Size"</span>
      for size in GrainSize.all {
        <label>
          <input
            type="radio"
            name="size"
            checked={controls.size == size}
            on.change={perform(:choose_size(size))}
          />
          {size.label}
        </label>
      }
    </div>
    <div class="instruments" role="group" aria-label="Instruments">
      <ToolButton tool={:needle}><Icon name={icons.syringe}/>"Prick"</ToolButton>
      <ToolButton tool={:tweezers}><Icon name={icons.fold_horizontal}/>"Pinch"</ToolButton>
      <ToolButton tool={:probe}><Icon name={icons.gauge}/>"Look"</ToolButton>
    </div>
    <p class="muted hint">{hint(controls.tool)}</p>
  </section>
}

view ToolButton(tool: Tool, children: view(), ...button) {
  <button aria-pressed={controls.tool == tool} on.click={perform(:choose(tool))} ...>
    children()
  </button>
}

table hint(tool: Tool) -> Str {
  :grain(_) => "Touch the jar to drop a grain. Drop two side by side, and their tubes may join."
  :needle   => "Touch the side of a growing tube, and a branch starts from the hole."
  :tweezers => "Touch a tube to seal off its tip. The grain's salt has to find another way out."
  :probe    => "Touch a tube to read it. Everything that shares its pressure lights up."
}

table formula(mineral: Mineral) -> Str {
  :copper  => "Copper sulfate, CuSO₄"
  :nickel  => "Nickel sulfate, NiSO₄"
  :iron    => "Iron(III) chloride, FeCl₃"
  :cobalt  => "Cobalt chloride, CoCl₂"
  :calcium => "Calcium chloride, CaCl₂"
}

pub view JarControls() {
  <footer>
    <button class="ghost small" aria-pressed={controls.is_paused} on.click={perform(:pause)}>
      <Icon name={icons.pause}/>"Pause"
    </button>
    <button class="ghost small" aria-pressed={controls.is_hurried} on.click={perform(:hurry)}>
      <Icon name={icons.fast_forward}/>"Fast"
    </button>
    <button
      class="ghost small"
      on.click={
        if await dialog.confirm("Pour this garden away?", accept: "Pour it away") {
          perform(:empty_jar)
        }
      }
    >
      <Icon name={icons.rotate_ccw}/>"New jar"
    </button>
    <label>
      <input
        type="checkbox"
        role="switch"
        checked={controls.is_sprinkling}
        on.change={perform(:sprinkle)}
      />
      "Add grains for me"
    </label>
    <Lesson/>
  </footer>
}
