// Every route, with what it needs and where it stands at the step that's on show.
import fields
import extra/data_table
import widgets/dialog
import ../rules/layout { Lie, Route }
import ../rules/words { section_names }
import ../session

data Row { route: Text, sections: Text, normal: Text, reverse: Text, state: Text }
Row is fields.Fields

pub view RouteTable(on.close) {
  live columns = [
    data_table.column("route", "Route"),
    data_table.column("sections", "Sections, in order", sortable: false),
    data_table.column("normal", "Switches normal", sortable: false),
    data_table.column("reverse", "Switches reverse", sortable: false),
    data_table.column("state", "At step {session.step}"),
  ]
  live rows = Route.all.map(route => row_for(route))
  live table = data_table.table(@rows, row => row.route, @columns, is_paged: false)

  <dialog.Dialog class="broad" aria-label="Route table" on.close={on.close()}>
    <h2>"Route table"</h2>
    <p class="muted">"Two routes that share a section can't both have it locked."</p>
    <data_table.Table table={@table} label="Routes"/>
    <footer><button on.click={on.close()}>"Close"</button></footer>
  </dialog.Dialog>
}

fn row_for(route: Route) -> Row {
  Row {
    route: route.label(),
    sections: route.sections.map(section => section.label).join(", "),
    normal: switches_lying(route, :normal),
    reverse: switches_lying(route, :reverse),
    state: state_of(route),
  }
}

fn switches_lying(route: Route, lie: Lie) -> Text {
  numbers = route.switches().filter(switch => route.needs(switch) == lie).map(it => "{it.number}")
  if numbers.is_empty() { "–" } else { numbers.join(", ") }
}

fn state_of(route: Route) -> Text {
  match session.now.railway.interlocking.stage(route) {
    :free if session.now.requests.any(request => request.route == route) => "Requested"
    :free => "–"
    :locked => "Locked"
    :cleared => "Signal clear"
    :in_use(released) => "In use, holding {section_names(route.sections[released..])}"
    :cancelled(released) => "Cancelled, holding {section_names(route.sections[released..])}"
  }
}
