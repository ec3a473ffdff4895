// A Flock of One Breath: herd the birds of one breath around a diver's paper body.
import icons { Icon }
import ./session
import ./views/gauges { Captions, Gauges, Route, Tags }
import ./views/sea_canvas { SeaCanvas }
import ./views/shore { Chart, Title }

view Page() {
  <main class="light">
    <SeaCanvas/>
    if session.now.act == :afloat {
      <Title/>
      <Chart/>
    } else {
      if session.now.is_herding() { <Tags/> }
      <Gauges/>
      <Route/>
      <Captions/>
    }
    <div class="tools">
      if session.now.is_herding() {
        <button on.click={session.turn_back()}><Icon name={icons.arrow_up}/>"Go up"</button>
      }
    </div>
  </main>
}
