// The page: the floodplain, with its panels laid over it.
import extra/gestures
import ./page/almanac { Almanac }
import ./page/plain { Plain }
import ./page/session

fn press(event: KeyEvent) {
  if gestures.key(event, F64(session.window.x), F64(session.window.y)) is some(motion) {
    session.order(:look(motion))
  }
}

view Page() {
  <main class="dark" on.keydown={press(event)}>
    <Plain/>
    if session.latest_census is some(census) { <Almanac census={census}/> }
    if session.has_gpu == false {
      <p class="panel" role="alert">"This page needs a browser with WebGPU."</p>
    }
  </main>
}
