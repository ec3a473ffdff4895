// How to play.
import widgets/dialog
import widgets/shortcuts
import ../keys
import ../rules/breath { reserve }
import ../rules/chambers { Chamber }

table use_of(chamber: Chamber) -> Str {
  :chest   => "They rest here, and don’t fade."
  :legs    => "She kicks. More birds are faster, and cost no more in all."
  :fingers => "She loosens a net that has snagged her."
  :eyes    => "The grey sea unfolds, and its creatures with it."
  :ears    => "She hears the whales."
  :memory  => "Nana swims alongside. At her place, its story comes back."
}

pub view Help(on.close) {
  <dialog.Dialog class="book" aria-label="How to herd a breath" on.close={on.close()}>
    <h2 tabindex="-1" autofocus>"How to herd a breath"</h2>
    <p>
      <b>"Press and hold"</b>
      " to cup your hand, and birds hop in. Lead them slowly to a chamber, and let go. "
      "If you hurry them, her heart races and they scatter. "
      "The deeper she is, the slower they follow, and any that you leave behind fly home."
    </p>
    <dl class="uses">
      for chamber in Chamber.all {
        <dt class="in-{chamber.name}">{chamber.label}</dt>
        <dd>{use_of(chamber)}</dd>
      }
    </dl>
    <p>
      "A working bird fades in about twenty seconds, so lead it home when its job is done. "
      <b>"Spare"</b>
      " counts the birds that the way and the memory don’t need. Noticing spends them, and so does "
      "every bird that works for nothing, so keep a few back. "
      "When only {reserve} birds are left, Button the seal carries her up."
    </p>
    <details>
      <summary>"With a keyboard"</summary>
      <shortcuts.Sheet commands={keys.commands}/>
    </details>
    <footer><button class="primary" on.click={on.close()}>"Close"</button></footer>
  </dialog.Dialog>
}
