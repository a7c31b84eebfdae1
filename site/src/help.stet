import widgets/dialog
import widgets/shortcuts
import ./easel
import ./keys
import ./play
import ./studio

pub view Help(is_drawing: Bool, on.close) {
  <dialog.Dialog class="help" aria-label="How to play" on.close={on.close()}>
    <h2 tabindex="-1" autofocus>"How to play"</h2>
    <p>
      "There's a picture in the seaweed. Tuck away the right strips of cloth, and what's left joins "
      "up to show it, exactly as wide as the rail."
    </p>
    <ul>
      <li>
        <strong>"Drag sideways"</strong>
        " from one crease to another to pinch a pleat. It hides twice its depth, and can't take "
        "cloth from another pleat."
      </li>
      <li>
        <strong>"Watch the fold."</strong>
        " Lines that meet get a gold bead, and loose ends get a red dot. When they all meet, the peg "
        "turns gold."
      </li>
      <li><strong>"Drag a peg"</strong> " to slide its pleat along, or click it to let it out."</li>
    </ul>
    if is_drawing {
      <h3>"Drawing with a keyboard"</h3>
      <shortcuts.Sheet commands={easel.easel_keys}/>
      <shortcuts.Sheet commands={studio.studio_keys}/>
      <h3>"With the scissors"</h3>
      <shortcuts.Sheet commands={easel.scissors_keys}/>
    } else {
      <h3>"With a keyboard"</h3>
      <shortcuts.Sheet commands={keys.cloth_keys}/>
      <shortcuts.Sheet commands={play.game_keys}/>
    }
    <footer><button class="primary" on.click={on.close()}>"Got it"</button></footer>
  </dialog.Dialog>
}
