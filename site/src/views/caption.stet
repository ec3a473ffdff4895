// The slip at the foot of a dive. captions.stet chooses its words.
import ../captions { caption_for }
import ../present

pub view Captions() {
  live caption = caption_for(present.now)

  <div class="caption slip" class.recalling={@caption.is_memory} role="status">
    <p class="line">{@caption.line}</p>
    if not @caption.advice.is_empty() { <p class="advice">{@caption.advice}</p> }
  </div>
}
