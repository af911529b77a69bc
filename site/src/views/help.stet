// How the interlocking works, for someone who's new to it.
import widgets/dialog
import widgets/shortcuts
import ../commands
import ../rules/story { Kind }
import ./player { KindBadge }

pub view Help(on.close) {
  <dialog.Dialog class="broad" aria-label="How it works" on.close={on.close()}>
    <h2>"How it works"</h2>
    <p>
      "You ask for a route, from a signal to a platform or a line out. The interlocking decides "
      "whether you can have it. The track is cut into sections, each with a detector."
    </p>
    <div class="halves">
      <div>
        <h3>"A route's life"</h3>
        <Stage kind={:check}>"Every section has to be empty and unlocked."</Stage>
        <Stage kind={:set}>
          "Each switch moves to normal (N, straight on) or reverse (R, turning off)."
        </Stage>
        <Stage kind={:lock}>"The sections and their switches are kept for this route."</Stage>
        <Stage kind={:clear}>"The signal shows green, or yellow if the next one is red."</Stage>
        <Stage kind={:train}>
          "A train that has been told to move passes, and the signal goes back to red."
        </Stage>
        <Stage kind={:release}>"Each section unlocks once the train has left it."</Stage>
      </div>
      <div>
        <h3>"What's always true"</h3>
        <ul>
          <li>"No section is locked for two routes at once."</li>
          <li>"A switch never moves while it's locked or occupied."</li>
          <li>"A signal clears only when its whole route is set, locked and empty."</li>
          <li>"A failed detector counts as occupied."</li>
        </ul>
        <h3>"Keys"</h3>
        <shortcuts.Sheet commands={commands.all}/>
      </div>
    </div>
    <p class="muted">
      "Gulmohar Junction is made up, and simpler than a real one. It has no overlaps or flank "
      "protection, and a route can't be cancelled. To take one back, remove its line from the list."
    </p>
    <footer><button on.click={on.close()}>"Close"</button></footer>
  </dialog.Dialog>
}

view Stage(kind: Kind, children: view()) {
  <div class="stage"><KindBadge kind={kind}/><span>children()</span></div>
}
