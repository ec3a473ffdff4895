// What's shown while she floats between dives: the title, and Nana's chart.
import icons { Icon }
import ../rules/byways { keepsakes_of }
import ../rules/places { Place }
import ../rules/wonders { wonders_of }
import ../session
import ../session/saving
import ../story
import ./mark { KeepsakeMark, Mark }

pub view Title() {
  <hgroup>
    <h1>"A Flock of " <em>"One Breath"</em></h1>
    <p>
      if saving.logbook.next_place() is none {
        "She has been everywhere that Nana loved. She can always go back."
      } else {
        "Her breath is three hundred paper birds. Herd them to where she swims, sees, hears and remembers."
      }
    </p>
  </hgroup>
}

pub view Chart() {
  var chosen: Place? = none
  live place = @chosen else saving.logbook.next_place() else :garden

  <section class="chart slip" aria-label="Nana’s chart">
    if saving.is_logbook_unreadable {
      <p class="warning" role="alert">"The saved logbook couldn’t be read."</p>
    }
    <ol>
      for each_place in Place.all {
        <li>
          <PlaceButton
            place={each_place}
            is_chosen={each_place == @place}
            on.choose={@chosen = each_place}
          />
        </li>
      }
    </ol>
    <div class="setting-off">
      <p><small>"Pencilled on her grandmother’s chart"</small><q>{story.chart_note(@place)}</q></p>
      <button class="primary" on.click={session.breathe_in(@place)}>
        <Icon name={icons.wind}/>"Breathe in"
      </button>
    </div>
  </section>
}

view PlaceButton(place: Place, is_chosen: Bool, on.choose) {
  live is_open = saving.logbook.is_open(place)

  <button
    class="plain place"
    aria-label={story.title_of(place)}
    aria-pressed={is_chosen}
    disabled={not @is_open}
    on.click={on.choose()}
  >
    <small>"{place.depth / 100} m"</small>
    <span class="name">{story.title_of(place)}</span>
    <span class="marks">
      if @is_open {
        for wonder in wonders_of(place) {
          <Mark chamber={wonder.sense} is_done={saving.logbook.noticed.has(wonder)}/>
        }
        <Mark chamber={:memory} is_done={saving.logbook.remembered.has(place)}/>
        <span class="parcels">
          for keepsake in keepsakes_of(place) {
            <KeepsakeMark keepsake={keepsake} is_done={saving.logbook.keepsakes.has(keepsake)}/>
          }
        </span>
      } else {
        <Icon name={icons.lock}/>
      }
    </span>
  </button>
}
