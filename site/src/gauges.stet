// Shows the readings.
import ./readings { Probe, Readings }
import ./salt { Tally }

const full_scale = 1500

pub view Gauges(shown: Readings) {
  <section class="stack" id="jar">
    <h2>"Salt in the jar" <small>"{shown.grains} of {shown.capacity} grains"</small></h2>
    <Ledger tally={shown.salt}/>
  </section>
  <section class="stack" id="probe">
    if shown.probe is some(probe) {
      <Probed probe={probe}/>
    } else {
      <p class="muted">"Point at a tube to compare its pressure with the strength of its wall."</p>
    }
  </section>
}

view Probed(probe: Probe) {
  <h2>"{probe.mineral.label} tube" <small>{probe.status}</small></h2>
  <dl class="figures">
    <Gauge label="Pressure" amount={probe.pressure} most={full_scale} tone="pressure"/>
    <Gauge label="Wall strength" amount={probe.strength} most={full_scale} tone="strength"/>
  </dl>
  <h3>"Its grain's salt"</h3>
  <Ledger tally={probe.salt}/>
}

view Ledger(tally: Tally) {
  total = tally.undissolved + tally.in_tubes + tally.in_walls

  <dl class="figures">
    <Gauge label="Undissolved" amount={tally.undissolved} most={total} tone="salt"/>
    <Gauge label="In tubes" amount={tally.in_tubes} most={total} tone="salt"/>
    <Gauge label="In walls" amount={tally.in_walls} most={total} tone="salt"/>
  </dl>
}

view Gauge(label: Str, amount: Int, most: Int, tone: Literal) {
  <dt>{label}</dt>
  <dd>
    <span class="bar">
      <span class={tone} style.width="{min(amount * 100 / max(most, 1), 100)}%"></span>
    </span>
    {amount.with_commas()}
  </dd>
}
