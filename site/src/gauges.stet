// Shows the readings.
import ./readings { Readings, TubeReading, percent_of }
import ./salt { Tally }

pub view Gauges(shown: Readings) {
  <section class="stack" id="jar">
    <h2>"Salt in the jar" <small>"{shown.grains} of {shown.capacity} grains"</small></h2>
    <Ledger tally={shown.salt}/>
  </section>
  <section class="stack" id="reading">
    if shown.tube is some(tube) {
      <TubeGauges tube={tube}/>
    } else {
      <p class="muted">"Point at a tube to compare its pressure with the strength of its wall."</p>
    }
  </section>
}

pub view JarClock(shown: Readings) {
  <p class="clock">
    <span>{shown.solution.label}</span>
    <span role="timer" aria-label="The jar's age">
      "{shown.age / 60}:{(shown.age % 60).zero_pad(2)}"
    </span>
  </p>
}

view TubeGauges(tube: TubeReading) {
  bars = readings.wall_bars(tube.pressure, tube.strength)

  <h2>"{tube.mineral.label} tube" <small>{tube.status}</small></h2>
  <dl class="figures">
    <Gauge label="Pressure" amount={tube.pressure} percent={bars.pressure} tone="pressure"/>
    <Gauge label="Wall strength" amount={tube.strength} percent={bars.strength} tone="strength"/>
    <dt>"Dissolved here"</dt>
    <dd class="plain">{tube.dissolved.with_commas()}</dd>
  </dl>
  if tube.is_stopped {
    <p class="advice">
      "Its walls are hemmed in or too narrow, but a prick beside open water may start it."
    </p>
  }
  <h3 id="tower">
    if tube.number is some(number) { "Tower {number}" } else { "Its tower" }
    <span>"{tube.height} mm tall"</span>
  </h3>
  <h3>"Its {tube.grain.name} grain's salt"</h3>
  <Ledger tally={tube.salt}/>
}

view Ledger(tally: Tally) {
  total = tally.undissolved + tally.in_tubes + tally.in_walls

  <dl class="figures">
    <Share label="Undissolved" amount={tally.undissolved} total={total}/>
    <Share label="In tubes" amount={tally.in_tubes} total={total}/>
    <Share label="In walls" amount={tally.in_walls} total={total}/>
  </dl>
}

view Share(label: Str, amount: Int, total: Int) {
  <Gauge label={label} amount={amount} percent={percent_of(amount, total)} tone="salt"/>
}

view Gauge(label: Str, amount: Int, percent: F64, tone: Literal) {
  <dt>{label}</dt>
  <dd>
    <span class="bar">
      <span class={tone} style.width="{percent}%"></span>
    </span>
    {amount.with_commas()}
  </dd>
}
