// How the interlocking works, for someone who's new to it.
import widgets/dialog
import widgets/shortcuts
import ../commands
import ../rules/interlocking { release_time }
import ../rules/story { Kind }
import ./player { KindBadge }

pub view Help(on.close) {
  <dialog.Dialog class="broad" aria-label="How it works" on.close={on.close()}>
    // Otherwise the focus goes to Close, and a short window opens scrolled to the end.
    <h2 tabindex="-1" autofocus>"How it works"</h2>
    <p>
      "You ask for a route, from a signal to a platform or a line out. The interlocking decides "
      "whether you can have it. The track is cut into sections, each with a detector."
    </p>
    <div class="halves">
      <div>
        <h3>"A route's life"</h3>
        <Stage kind={:check}>"Every section has to be empty and unlocked."</Stage>
        <Stage kind={:set}>
          "Each switch moves to normal (N, straight on) or reverse (R, turning off)."
        </Stage>
        <Stage kind={:lock}>"The sections and their switches are kept for this route."</Stage>
        <Stage kind={:clear}>"The signal shows green, or yellow if the next one is red."</Stage>
        <Stage kind={:train}>
          "A train that has been told to move passes, and the signal goes back to red."
        </Stage>
        <Stage kind={:release}>"Each section unlocks once the train has left it."</Stage>
      </div>
      <div>
        <h3>"What's always true"</h3>
        <ul>
          <li>"No section is locked for two routes at once."</li>
          <li>"A switch never moves while it's locked or occupied."</li>
          <li>"A signal clears only when its whole route is set, locked and empty."</li>
          <li>"A failed detector counts as occupied."</li>
        </ul>
        <h3>"Keys"</h3>
        <shortcuts.Sheet commands={commands.all}/>
      </div>
    </div>
    <h3>"Cancelling, and approach locking"</h3>
    <p>
      "Cancel a locked route, and its signal goes red at once. But a driver who has seen it clear "
      "may be unable to stop. So if the signal's approach has a train or a failed detector, the "
      "route keeps every lock for {release_time} steps, which count down beside the signal. Then, or "
      "at once if the approach is empty, its sections unlock in order."
    </p>
    <p>
      "The approach is the section where trains stand at the signal. While another signal is clear "
      "into that section, it includes that signal's approach too. So cancelling S1 first takes its "
      "train out of S5's approach, and so does a failure that puts S1 back to red. A route that a "
      "train has entered can't be cancelled. A Cancel that finds no lock to cancel withdraws the "
      "route's oldest waiting request, if it has one."
    </p>
    <Stage kind={:time}>"Every step counts. This one passes when nothing else can happen."</Stage>
    <h3>"Moving a switch by hand"</h3>
    <p>
      "A line such as “Switch 103 to reverse” moves that switch at once, to test it or to have it "
      "lying ready while a route waits. It has no effect if the switch already lies that way, is "
      "locked or reads occupied, and it isn't kept for later. The switch isn't held there, so a "
      "route that needs it the other way moves it as usual."
    </p>
    <p class="muted">
      "Gulmohar Junction is made up, and simpler than a real one. It has no overlaps or flank "
      "protection."
    </p>
    <footer><button on.click={on.close()}>"Close"</button></footer>
  </dialog.Dialog>
}

view Stage(kind: Kind, children: view()) {
  <div class="stage"><KindBadge kind={kind}/><span>children()</span></div>
}
