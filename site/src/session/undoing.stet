// Each drill's Undo steps.
part of session

// The steps are good only while the drill's plan is `latest`, the one that they led to.
data Trail { history: undo.History<Plan> = undo.History.new(), latest: Plan }

var trails = Map<Drill, Trail>()

pub live can_undo = @trails.get(@drill) is some(trail) and trail.history.can_undo()

pub fn undo_change() {
  saved.refresh()
  var changed = copy @plan
  if edit @trails.get(@drill) is some(trail) and trail.history.undo(edit changed) {
    trail.latest = changed
    save_and_show(changed)
  }
}

// Returns the plan as the edit leaves it, and keeps the way back.
fn edit_with_undo(make: fn(edit Plan)) -> Plan {
  var changed = copy @plan
  edit trail = @trails.get_or_insert(@drill, Trail { latest: @plan })
  trail.history.change(edit changed, it => make(edit it))
  trail.latest = changed
  changed
}

fn drop_stale_undo_steps() {
  @trails.retain((drill, trail) => trail.latest == saved.plan_for(drill))
}
