import icons { Icon }
import widgets/tabs
import widgets/toasts
import widgets/tooltips
import ./diagram/diagram { Diagram }
import ./rules/drills { Drill }
import ./saved
import ./session
import ./views/brief { Brief }
import ./views/detectors { Faults }
import ./views/inspector { Inspector }
import ./views/lanes { Lanes }
import ./views/log { Log }
import ./views/orders { Orders }
import ./views/player { Player }

view Page() {
  <div class="desk">
    <header class="masthead">
      <h1><span class="lamp" data-aspect="red"></span>"Why the Signal Stays Red"</h1>
      <tabs.Tabs
        id="drills"
        aria-label="Drills"
        items={Drill.all}
        selected={session.drill}
        on.select={if value != session.drill { session.open(value) }}
      >
        view label(drill) {
          {drill.title}
          if saved.is_solved(drill) {
            <span class="done" role="img" aria-label="solved">
              <Icon name={icons.circle_check}/>
            </span>
          }
        }
      </tabs.Tabs>
    </header>
    <main><tabs.Panel id="drills" class="drill"><Workspace/></tabs.Panel></main>
    <toasts.ToastList/>
    <tooltips.Tooltips/>
  </div>
}

view Workspace() {
  <div class="preparation" key={session.drill}>
    <Brief/>
    <Orders/>
    <Faults/>
  </div>
  <div class="operation">
    <section class="panel dark" aria-label="Junction">
      <Diagram/>
      <Player/>
    </section>
    <section class="card explanation" aria-label="Explanation"><Inspector/></section>
    <section class="card record" aria-label="Record"><Lanes/><Log/></section>
  </div>
}
