import icons { Icon }
import extra/zoomable { Zoomable }
import widgets/dialog
import widgets/shortcuts
import widgets/tabs
import widgets/toasts
import widgets/tooltips
import ./commands
import ./diagram/diagram { Diagram }
import ./rules/drills { Drill }
import ./saved
import ./session
import ./views/brief { Brief }
import ./views/faults { Faults }
import ./views/help { Help }
import ./views/inspector { Inspector }
import ./views/lanes { Lanes }
import ./views/log { Log }
import ./views/orders { Orders }
import ./views/player { Player }
import ./views/route_table { RouteTable }

// No button, key or task resets a list without a yes.
claim before session.reset() { dialog.confirm returned true }

view Page() {
  var listener = shortcuts.Listener()

  <div
    class="desk"
    on.keydown={
      if @listener.press(event, commands.all) is some(shortcut) { commands.perform(shortcut) }
    }
  >
    <header class="masthead">
      <h1><span class="lamp" data-aspect="red"></span>"Why the Signal Stays Red"</h1>
      <DrillTabs/>
      <References/>
    </header>
    <main><tabs.Panel id="drills" class="drill"><Workspace/></tabs.Panel></main>
    <dialog.ConfirmDialog/>
    <toasts.ToastList/>
    <tooltips.Tooltips/>
  </div>
}

view DrillTabs() {
  <tabs.Tabs
    id="drills"
    class="drills"
    aria-label="Drills"
    items={Drill.all}
    selected={session.drill}
    on.select={if value != session.drill { session.open(value) }}
  >
    view label(drill) {
      {drill.title}
      if saved.is_solved(drill) {
        <span class="done" role="img" aria-label="solved"><Icon name={icons.circle_check}/></span>
      }
    }
  </tabs.Tabs>
}

type Reference = routes | help

view References() {
  var open: Reference? = none

  <div class="references">
    <button class="ghost small" on.click={@open = :routes}>
      <Icon name={icons.route}/>"Route table"
    </button>
    <button class="ghost small" on.click={@open = :help}>
      <Icon name={icons.book_open}/>"How it works"
    </button>
  </div>
  if @open == :routes { <RouteTable on.close={@open = none}/> }
  if @open == :help { <Help on.close={@open = none}/> }
}

view Workspace() {
  <div class="preparation" key={session.drill}>
    <div class="task"><Brief/></div>
    <Orders/>
    <Faults/>
  </div>
  <div class="operation">
    <section class="panel dark" aria-label="Junction">
      <Zoomable class="plan" label="Junction plan" most={4.0}><Diagram/></Zoomable>
      <Player/>
    </section>
    <section class="card explanation" aria-label="Explanation"><Inspector/></section>
    <section class="card record" aria-label="Record"><Lanes/><Log/></section>
  </div>
}
