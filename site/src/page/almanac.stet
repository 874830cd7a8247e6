// The panel with the date, and what the hippos have done so far.
import icons { Icon }
import ../rules/calendar { Calendar, ticks_per_day }
import ../rules/census { Census }

pub view Almanac(census: Census) {
  <header class="panel almanac">
    <h1>"Where the Hippos Walked"</h1>
    <Today now={census.now}/>
    <ul class="tallies">
      <li><b>"{census.hippos}"</b>" hippos"</li>
      <li><b>"{census.channel_area.with_commas()} m²"</b>" of channels"</li>
      <li>
        <b>"{census.new_pools}"</b>if census.new_pools == 1 { " new pool" } else { " new pools" }
      </li>
    </ul>
    <p class="ledger">
      "{census.eaten.with_commas()} kg eaten = {census.carried.with_commas()} in hippos"
      " + {census.dropped.with_commas()} dropped"
    </p>
  </header>
}

view Today(now: Calendar) {
  <p class="today">
    if now.is_night() { <Icon name={icons.moon}/>"Night" } else { <Icon name={icons.sun}/>"Day" }
    " {now.day + 1} · {now.season().title} · Year {now.year() + 1}"
  </p>
  <div class="day-bar"><span style.left="{now.tick * 100 / ticks_per_day}%"></span></div>
}
