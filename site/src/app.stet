// A Flock of One Breath: herd the birds of one breath around a diver's paper body.
import ./sea_canvas { SeaCanvas }
import ./session

view Page() {
  <main class="light">
    <SeaCanvas/>
    if session.now.act == :afloat {
      <button class="primary" on.click={session.breathe_in(:garden)}>"Breathe in"</button>
    }
  </main>
}
