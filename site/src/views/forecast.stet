// The note beside a button whose line would have no effect.
import icons { Icon }
import ../rules/drills { start }
import ../rules/forecast { no_effect_warning }
import ../rules/plan { Order }
import ../session

pub view Forecast(order: Order) {
  live warning =
    no_effect_warning(start(session.drill), session.plan, session.insertion_point, order)

  if @warning is some(warning) {
    <p class="forecast">
      <Icon name={icons.triangle_alert}/>
      "A new line would be read at step {warning.step}, when {as_clause(warning.told)}"
    </p>
  }
}

// The note quotes the log, so that the two can't disagree. The log's sentence comes after "when",
// so it loses its capital, which is safe since it begins with "Cancelling" or "Moving" and not a
// name.
fn as_clause(sentence: Str) -> Text { sentence[..1].lower_ascii() + sentence[1..] }
