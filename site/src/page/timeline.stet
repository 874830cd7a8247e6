// The slider that takes the map back to earlier days.
import ./controls
import ./readout

pub view Timeline(today: Size) {
  fn slide_to(position: Str) {
    day = position.to_int() else return
    controls.look_back(if 0 <= day < today { day } else { none })
  }

  <div class="panel timeline">
    if controls.past_day is not none {
      <small role="status">"Only today's map can be sown or silted."</small>
    }
    <span>
      if readout.mapped_day is some(day) { "Day {day + 1}" } else { "Today" }
    </span>
    <input
      type="range"
      aria-label="Look back"
      min="0"
      max={today}
      value="{controls.past_day else today}"
      on.input={slide_to(value)}
      on.keydown={if event.key.starts_with("Arrow") { event.stop_propagation() }}
    />
  </div>
}
