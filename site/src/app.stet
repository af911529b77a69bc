import widgets/toasts
import widgets/tooltips
import ./diagram/diagram { Diagram }
import ./views/detectors { Faults }
import ./views/inspector { Inspector }
import ./views/log { Log }
import ./views/orders { Orders }
import ./views/player { Player }

view Page() {
  <div class="desk">
    <header class="masthead">
      <h1><span class="lamp" data-aspect="red"></span>"Why the Signal Stays Red"</h1>
    </header>
    <aside><Orders/><Faults/></aside>
    <main>
      <section class="panel dark" aria-label="Junction">
        <Diagram/>
        <Player/>
      </section>
      <section class="card" aria-label="Explanation"><Inspector/></section>
      <section class="card record"><Log/></section>
    </main>
    <toasts.ToastList/>
    <tooltips.Tooltips/>
  </div>
}
