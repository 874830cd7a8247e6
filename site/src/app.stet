// The page: the floodplain, with its panels laid over it.
import extra/gestures
import ./page/plain { Plain }
import ./page/session

fn press(event: KeyEvent) {
  if gestures.key(event, F64(session.window.x), F64(session.window.y)) is some(motion) {
    session.order(:look(motion))
  }
}

view Page() {
  <main on.keydown={press(event)}>
    <Plain/>
    if session.has_gpu == false { <p role="alert">"This page needs a browser with WebGPU."</p> }
  </main>
}
