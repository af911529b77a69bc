// Following what other tabs save.
part of session

// Takes up what another tab has done, which the next edit or Undo here would otherwise erase.
pub fn catch_up() {
  drop_stale_undo_steps()
  newest = saved.plan_for(@drill)
  if newest == @plan { return }
  toasts.show("This drill was changed in another tab.")
  show_without_saving(newest)
}

// Reads the saved work again, which calls `catch_up` if there's news. Returns whether that has
// replaced the plan on show.
fn hear_of_newer_plan() -> Bool {
  shown = copy @plan
  saved.refresh()
  @plan != shown
}
