// A Flock of One Breath: herd the birds of one breath around a diver's paper body.
import icons { Icon }
import ./present
import ./rules/breath { Breath }
import ./rules/dive { Dive }
import ./scene { Scene }
import ./session
import ./session/keyboard
import ./session/pointer
import ./session/saving
import ./session/taps
import ./sound
import ./views/buttons { BywayButton, DiveAgainButton, HandfulButton }
import ./views/caption { Captions }
import ./views/gauges { Gauges }
import ./views/hand_count { HandCount }
import ./views/help { Help }
import ./views/logbook { Logbook, Report }
import ./views/route { Route }
import ./views/sea_canvas { SeaCanvas }
import ./views/shore { Chart, Title }
import ./views/tags { Tags }

// Birds are made only for a diver who's afloat, and only the scene's tick moves a dive on.
claim never uses Breath.new except [Scene.breathe_in, Scene.new]
claim never uses Dive.step except [Scene.step]

// She sets off only from the chart, or on a request to dive again.
claim never uses Scene.breathe_in except [session.breathe_in, Scene.set_off_if_asked]

// Only a key or a press takes back what was typed.
claim never uses pointer.take_back except [keyboard.press, pointer.press]

view Page() {
  <main
    class="light"
    class.holding={pointer.is_held()}
    on.keydown={keyboard.press(event)}
    on.mount={taps.listen()}
  >
    <SeaCanvas/>
    if present.now.act == :afloat {
      <Title/>
      <Chart/>
    } else {
      if present.now.is_herding() { <Tags/> }
      <Gauges/>
      <Route/>
      <Captions/>
      if present.now.game.hand.is_cupped { <HandCount/> }
    }
    <Tools/>
    if present.now.is_herding() { <HandfulButton/> }
    if present.now.game.dive.offer() is not none or present.now.game.dive.can_leave_it() {
      <BywayButton/>
    }
    if present.now.act == :diving { <DiveAgainButton/> }
    if session.overlay is some(overlay) {
      match overlay {
        :report => <Report
          game={present.now.game}
          on.close={session.show(none)}
          on.dive_again={session.dive_again()}
          on.keydown={keyboard.press(event)}
        />
        :logbook => <Logbook journal={saving.logbook} on.close={session.show(none)}/>
        :help => <Help on.close={session.show(none)}/>
      }
    }
  </main>
}

view Tools() {
  <div class="tools">
    if present.now.is_herding() {
      <button aria-label="Go up" on.click={session.turn_back()}>
        <Icon name={icons.arrow_up}/><span>"Go up"</span>
      </button>
    }
    if present.now.act == :afloat {
      <button aria-label="Logbook" on.click={session.show(:logbook)}>
        <Icon name={icons.book_open}/><span>"Logbook"</span>
      </button>
    }
    <button aria-label="Sound" title="Sound" aria-pressed={sound.is_on} on.click={sound.toggle()}>
      if sound.is_on { <Icon name={icons.volume_2}/> } else { <Icon name={icons.volume_x}/> }
    </button>
    <button aria-label="Help" title="Help" on.click={session.show(:help)}>"?"</button>
  </div>
}
