// The panel about the hippo that's being followed.
import icons { Icon }
import ../companion { Portrait }
import ../rules/calendar { night_ticks }
import ../world { ticks_per_second }

pub view Card(portrait: Portrait, on.close) {
  <aside class="panel portrait" aria-label="The hippo that you're following">
    <header>
      <h2>{portrait.name}</h2>
      <button class="ghost icon small" aria-label="Stop following" on.click={on.close()}>
        <Icon name={icons.x}/>
      </button>
    </header>
    <p>{portrait.doing}</p>
    if portrait.times is some((night_left, way_home)) {
      <Gauge label="Night left" ticks={night_left} color="var(--moonlit)"/>
      <Gauge label="Way home" ticks={way_home} color="var(--gold)"/>
    }
    <small>
      "Carrying {portrait.belly / 1000} kg"
      if portrait.mother is some(mother) { " · Born to {mother}" }
    </small>
  </aside>
}

// Both gauges have the same scale, so the hippo can be seen to turn back as they meet.
view Gauge(label: Str, ticks: Size, color: Literal) {
  <div class="gauge">
    <span>{label}</span>
    <div><div style.width="{ticks * 100 / night_ticks}%" style.background-color={color}></div></div>
    <b>"{(F64(ticks) / ticks_per_second).to_fixed(1)} s"</b>
  </div>
}
