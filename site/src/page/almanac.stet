// The panel with the date, and what the hippos have done so far.
import icons { Icon }
import ../rules/calendar { Calendar, ticks_per_day }
import ../rules/census { Census }

pub view Almanac(census: Census, is_folded: Bool, on.fold) {
  <header class="panel almanac" class.folded={is_folded}>
    <h1 class.sr-only={is_folded}>"Where the Hippos Walked"</h1>
    <Today now={census.now}/>
    <button
      class="ghost icon small"
      aria-label={if is_folded { "Unfold the almanac" } else { "Fold the almanac" }}
      on.click={on.fold()}
    >
      <Icon name={if is_folded { icons.chevron_down } else { icons.chevron_up }}/>
    </button>
    if not is_folded { <Figures census={census}/> }
  </header>
}

view Today(now: Calendar) {
  <p class="today">
    if now.is_night() { <Icon name={icons.moon}/>"Night" } else { <Icon name={icons.sun}/>"Day" }
    " {now.day + 1} · {now.season().title} · Year {now.year() + 1}"
  </p>
}

view Figures(census: Census) {
  <div class="day-bar"><span style.left="{census.now.tick * 100 / ticks_per_day}%"></span></div>
  <ul class="tallies">
    <li><b>"{census.hippos}"</b>" hippos"</li>
    <li><b>"{census.channel_area.with_commas()} m²"</b>" of channels"</li>
    <li>
      <b>"{census.new_pools}"</b>if census.new_pools == 1 { " new pool" } else { " new pools" }
    </li>
  </ul>
  <p class="ledger">
    "{census.eaten.with_commas()} kg eaten = {census.carried.with_commas()} in hippos"
    " + {census.dropped.with_commas()} dropped"
  </p>
}
