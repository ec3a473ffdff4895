// How to play.
import widgets/dialog
import widgets/shortcuts
import ../rules/breath { reserve }
import ../rules/byways { enough_pairs }
import ../rules/chambers { Chamber }
import ../session/keyboard

table use_of(chamber: Chamber) -> Str {
  :chest   => "They rest here, and don’t fade."
  :legs    => "She kicks. More birds are faster, and cost no more in all."
  :fingers => "She loosens a net that has snagged her, or a keepsake’s knot."
  :eyes    => "The grey sea unfolds, and its creatures come to meet her."
  :ears    => "She hears the whales."
  :memory  => "Nana swims alongside, and shows the byways. At her place, its story comes back."
}

pub view Help(on.close) {
  <dialog.Dialog class="book" aria-label="How to herd a breath" on.close={on.close()}>
    <h2 tabindex="-1" autofocus>"How to herd a breath"</h2>
    <p>
      <b>"Press and hold"</b>
      " to cup your hand, even as she ducks under. Birds hop in, and the hand shows how many. "
      "Lead them slowly to a chamber or its tag, and let go. "
      "The deeper she is, the slower they follow, but a calm hand keeps them all. "
      "Once you hurry, any that you leave behind fly home, and if her heart races they scatter."
    </p>
    <p>
      <b>"Handful"</b>
      ", or H, chooses 40, 15 or 5 birds for the next time that your hand closes. "
      "Each dive starts at 40. "
      "Birds at work keep their places, and newcomers that find no room fly home. "
      <b>"Escape"</b>
      " opens your hand and sends its birds home, at no cost."
    </p>
    <dl class="uses">
      for chamber in Chamber.all {
        <dt class="in-{chamber.name}">{chamber.label}</dt>
        <dd>{use_of(chamber)}</dd>
      }
    </dl>
    <p>
      "A working bird fades in about twenty seconds, so lead it home when its job is done. "
      <b>"Spare"</b>
      " counts the birds that the way and the memory don’t need. Noticing spends them, and so does "
      "every bird that works for nothing, so keep a few back. "
      "When only {reserve} birds are left, Button the seal carries her up."
    </p>
    <p>
      "Each dive has two byways, and the route shows their prices. Near one, put a bird in her memory. "
      <b>"Follow Nana"</b>
      ", or F, then takes the whole price from Spare. Kick to the keepsake, and free it with pairs of "
      "birds: fingers and eyes in the first byway, fingers and ears in the second. "
      "Up to {enough_pairs} pairs count. Then kick back. She keeps it, however the dive ends. "
      <b>"Leave it"</b>
      ", or F again, turns her round early, and Spare regains what she no longer has to spend."
    </p>
    <p>
      <b>"Dive again"</b>
      ", or A, starts the same dive afresh, from under water or from its report. "
      "Button carries her up first, and she takes a whole new breath. "
      "The logbook keeps all that she has found."
    </p>
    <details>
      <summary>"With a keyboard"</summary>
      <shortcuts.Sheet commands={keyboard.commands}/>
      <p>
        "You can type ahead of the hand, and Escape forgets the keys that are waiting. "
        "Space presses a button that has the focus, and a digit, H or F goes back to herding."
      </p>
    </details>
    <footer><button class="primary" on.click={on.close()}>"Close"</button></footer>
  </dialog.Dialog>
}
