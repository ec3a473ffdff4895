// What she has found: on the dive that has just ended, and on all of them.
import widgets/dialog
import ../art/creatures { cutout_of }
import ../art/cutout { Piece }
import ../art/keepsakes { keepsake_cutout }
import ../game { Game }
import ../rules/byways { Keepsake, keepsakes_of }
import ../rules/chambers { Chamber }
import ../rules/dive { Dive, Ending }
import ../rules/journal { Journal }
import ../rules/places { Place }
import ../rules/wonders { Wonder, wonders_of }
import ../story
import ./mark { KeepsakeMark, Mark }

pub view Report(game: Game, on.close, on.dive_again, ...dialog) {
  live place = game.dive.place

  <dialog.AlertDialog class="book" aria-label="After the dive" on.close={on.close()} ...>
    <h2 tabindex="-1" autofocus>{story.title_of(@place)}</h2>
    if game.dive.ending is some(ending) { <p class="outcome">{outcome(ending, @place)}</p> }
    <Finds
      place={@place}
      is_remembered={game.dive.memory() is not none}
      noticed={game.attention.noticed}
    />
    <Keepsakes place={@place} freed={game.dive.keepsakes}/>
    <Spending dive={game.dive}/>
    <footer class="choices">
      <button class="primary" on.click={on.close()}>"Back to the chart"</button>
      <button title="Start this dive again (A)" on.click={on.dive_again()}>"Dive again"</button>
    </footer>
  </dialog.AlertDialog>
}

table outcome(ending: Ending, place: Place) -> Str {
  :remembered  | :doorstep => "That was the last place on the chart. She lets the breath go, and the birds fly home over Nana’s roof."
  :remembered  | _         => "She comes up with the memory safe."
  :ran_low     | _         => "The flock ran low, so Button carried her up. Birds that are led back to her chest stop fading."
  :turned_back | _         => "She turned back. The place will keep."
}

table spent_on(chamber: Chamber) -> Str {
  :chest   => "Unspent"
  :legs    => "Swimming"
  :fingers => "Untangling"
  :eyes    => "Seeing"
  :ears    => "Hearing"
  :memory  => "Remembering"
}

view Spending(dive: Dive) {
  live shares =
    (Chamber.all[1..] + [Chamber.chest]).filter(chamber => dive.percent_spent(chamber) > 0)

  <h3>"Where the breath went"</h3>
  <div class="bar">
    for chamber in @shares {
      <span class="in-{chamber.name}" style.width="{dive.percent_spent(chamber)}%"></span>
    }
  </div>
  <ul class="shares">
    for chamber in @shares {
      <li class="in-{chamber.name}">"{spent_on(chamber)} {dive.percent_spent(chamber)}%"</li>
    }
  </ul>
}

pub view Logbook(journal: Journal, on.close) {
  <dialog.Dialog class="book" aria-label="Her logbook" on.close={on.close()}>
    <h2 tabindex="-1" autofocus>"Her logbook"</h2>
    <p class="outcome">
      "{journal.remembered.size} of {Place.all.size} memories, "
      "{journal.noticed.size} of {Wonder.all.size} wonders, "
      "and {journal.keepsakes.size} of {Keepsake.all.size} keepsakes."
    </p>
    for place in Place.all {
      if not journal.has_page_for(place) { continue }
      <h3>{story.title_of(place)}</h3>
      <Finds place={place} is_remembered={journal.remembered.has(place)} noticed={journal.noticed}/>
      <Keepsakes place={place} freed={journal.keepsakes}/>
    }
    if journal.has_letter() {
      <h3>"A letter from Nana"</h3>
      <div class="letter">
        for paragraph in story.letter { <p>{paragraph}</p> }
      </div>
    }
    <footer><button class="primary" on.click={on.close()}>"Close"</button></footer>
  </dialog.Dialog>
}

view Finds(place: Place, is_remembered: Bool, noticed: [Wonder]) {
  if is_remembered {
    <blockquote>{story.memory_of(place).join(" ")}</blockquote>
  }
  <ul class="finds">
    for wonder in wonders_of(place) {
      if noticed.has(wonder) {
        <li>
          <Portrait wonder={wonder}/><b>{story.name_of(wonder)}</b><p>{story.remark_on(wonder)}</p>
        </li>
      } else {
        <li>
          <div class="blank"><Mark chamber={wonder.sense} is_done={false}/></div>
          <p>
            if wonder.sense == :eyes { "Something unseen" } else { "Something unheard" }
          </p>
        </li>
      }
    }
  </ul>
}

view Keepsakes(place: Place, freed: [Keepsake]) {
  <ul class="finds keepsakes">
    for keepsake in keepsakes_of(place) {
      if freed.has(keepsake) {
        <li>
          <svg class="portrait" viewBox="-90 -72 180 144" aria-hidden="true">
            <Cutout pieces={keepsake_cutout(keepsake)}/>
          </svg>
          <b>{story.keepsake_name(keepsake)}</b>
          <p>{story.keepsake_story(keepsake)}</p>
        </li>
      } else {
        <li>
          <div class="blank"><KeepsakeMark keepsake={keepsake} is_done={false}/></div>
          <p>"Something hidden down a byway"</p>
        </li>
      }
    }
  </ul>
}

// Where each figure stands in a portrait, and its size. Some songs have several singers.
table sitters(wonder: Wonder) -> List<(Int, Int, F64)> {
  :duet    => [(-20, -42, 0.8), (20, 38, 0.8)]
  :lullaby => [(0, -30, 1.0), (-56, 48, 0.45)]
  :answer  => [(-50, -56, 0.6), (56, -12, 0.6), (-60, 26, 0.5), (30, 62, 0.55)]
  _        => [(0, 0, 1.0)]
}

view Portrait(wonder: Wonder) {
  <svg class="portrait" viewBox="-130 -100 260 200" aria-hidden="true">
    for index, (x, y, size) in sitters(wonder) key index {
      <g transform="translate({x} {y}) scale({size})"><Cutout pieces={cutout_of(wonder)}/></g>
    }
  </svg>
}

// The same pieces that the canvas draws.
view Cutout(pieces: [Piece]) {
  for index, piece in pieces key index {
    (red, green, blue) = (piece.colour.red, piece.colour.green, piece.colour.blue)
    if piece.width is some(width) {
      <path d={piece.path} fill="none" stroke="rgb({red},{green},{blue})" stroke-width={width}/>
    } else {
      <path d={piece.path} fill="rgb({red},{green},{blue})"/>
    }
  }
}
