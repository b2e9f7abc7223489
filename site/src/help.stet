// How to play.
import icons { Icon }
import widgets/dialog
import widgets/shortcuts
import ./commands

pub view Button() {
  var is_open = false

  <button
    class="icon tool"
    aria-label="How to play"
    data-tip="How to play"
    on.click={@is_open = true}
  >
    <Icon name={icons.circle_question_mark}/>
  </button>
  if @is_open { <Guide on.close={@is_open = false}/> }
}

view Guide(on.close) {
  <dialog.Dialog class="guide" aria-label="How to play" on.close={on.close()}>
    // Otherwise the button at the end would take the focus, and scroll the guide down to itself.
    <h2 tabindex="-1" autofocus>"How to play"</h2>
    <p>
      "The café next to the building site has a new way to serve tea. Thump the floor, and let the ripples hop every cup onto a saucer."
    </p>
    <ul>
      <li>"Press the floor, pull back and let go. Or tap it, set the force and press Swing."</li>
      <li>
        "A cup hops only if the wave beneath it is strong enough. On a saucer, it takes twice the jolt."
      </li>
      <li>
        "The dots show each cup's first hop. You're warned if it will spill, and if an echo will toss the cup again. The number is all that the cup will spill in this thump, however often it hops."
      </li>
      <li>"Any cup fits any saucer, but a saucer takes just one."</li>
      <li>"A wild hop spills sips for good, and a dry cup ends the round."</li>
    </ul>
    <div class="wide-only"><shortcuts.Sheet commands={commands.keys}/></div>
    <button class="primary" on.click={on.close()}>"Back to the café"</button>
  </dialog.Dialog>
}
