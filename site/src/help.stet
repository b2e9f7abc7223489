// How to play.
import icons { Icon }
import widgets/dialog
import widgets/shortcuts
import ./commands

pub view Button() {
  var is_open = false

  <button
    class="icon tool"
    aria-label="How to play"
    data-tip="How to play"
    on.click={@is_open = true}
  >
    <Icon name={icons.circle_question_mark}/>
  </button>
  if @is_open { <Guide on.close={@is_open = false}/> }
}

view Guide(on.close) {
  <dialog.Dialog class="guide" aria-label="How to play" on.close={on.close()}>
    // Otherwise the button at the end would take the focus, and scroll the guide down to itself.
    <h2 tabindex="-1" autofocus>"How to play"</h2>
    <p>
      "The café next to the building site has a new way to serve tea. Thump the floor, and let the ripples hop every cup onto a saucer."
    </p>
    <ul>
      <li>"Press the floor, pull back and let go. Or tap it, set the force and press Swing."</li>
      <li>
        "A cup hops only if the wave beneath it is strong enough. On a saucer, it takes twice the jolt."
      </li>
      <li>
        "The dots show each cup's first hop. You're warned if it will spill, and if an echo will toss the cup again. The number is all that the cup will spill in this thump, however often it hops."
      </li>
      <li>"A cup's letter is on its row of the slip, and on its warning."</li>
      <li>"Any cup fits any saucer, but a saucer takes just one."</li>
      <li>"A wild hop spills sips for good, and a dry cup ends the round."</li>
      <li>
        "Take back, or U, puts the cups and your aim back as they were for your last thump, which no longer counts against par. Press it again to go further back. Spilled tea stays spilled, and you can't take back once the round has ended."
      </li>
    </ul>
    <h3>"Two weights"</h3>
    <p>
      "Rooms 11 to 14 have a left and a right weight. Where their ripples meet, they can lift what neither would alone."
    </p>
    <ul>
      <li>
        "Press inside a tape to choose that weight and set its mark, and pull back to set its force. Letting go doesn't swing here, but Swing or Space does."
      </li>
      <li>
        "The Gap slider says which lands first, and by how many ticks. A tick is 1/120 of a second. X changes weights. A and D move the gap a tick, as do the buttons over its slider."
      </li>
      <li>
        "Both always drop, and they count as one thump. The shading and dots are for the two together."
      </li>
      <li>"You can't swing if the first would toss a cup under the second."</li>
    </ul>
    <div class="wide-only"><shortcuts.Sheet commands={commands.keys}/></div>
    <button class="primary" on.click={on.close()}>"Back to the café"</button>
  </dialog.Dialog>
}
