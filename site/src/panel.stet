// The controls beside the jar.
import icons { Icon }
import widgets/dialog
import ./controls { perform }
import ./minerals { Mineral }

pub view Tools() {
  <section class="stack">
    <div class="salts" role="group" aria-label="Salts">
      for mineral in Mineral.all {
        <button
          aria-pressed={controls.mineral == mineral}
          data-tip={formula(mineral)}
          on.click={perform(:choose(mineral))}
        >
          <span class="grain {mineral.name}"></span>
          {mineral.label}
        </button>
      }
    </div>
  </section>
}

table formula(mineral: Mineral) -> Str {
  :copper  => "Copper sulfate, CuSO₄"
  :nickel  => "Nickel sulfate, NiSO₄"
  :iron    => "Iron(III) chloride, FeCl₃"
  :cobalt  => "Cobalt chloride, CoCl₂"
  :calcium => "Calcium chloride, CaCl₂"
}

pub view JarControls() {
  <footer>
    <button class="ghost small" aria-pressed={controls.is_paused} on.click={perform(:pause)}>
      <Icon name={icons.pause}/>"Pause"
    </button>
    <button class="ghost small" aria-pressed={controls.is_hurried} on.click={perform(:hurry)}>
      <Icon name={icons.fast_forward}/>"Fast"
    </button>
    <button
      class="ghost small"
      on.click={
        if await dialog.confirm("Pour this garden away?", accept: "Pour it away") {
          perform(:empty_jar)
        }
      }
    >
      <Icon name={icons.rotate_ccw}/>"New jar"
    </button>
    <label>
      <input
        type="checkbox"
        role="switch"
        checked={controls.is_sprinkling}
        on.change={perform(:sprinkle)}
      />
      "Add grains for me"
    </label>
  </footer>
}
