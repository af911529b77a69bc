// What the open drill asks for, and how the run is doing against that.
import icons { Icon }
import ../rules/drills { brief, goals_of, lesson }
import ../rules/goals { Goal }
import ../session

pub view Brief() {
  <section class="card brief" aria-label="Drill">
    <h2>{session.drill.title}</h2>
    <p>{brief(session.drill)}</p>
    <ul>
      for goal in goals_of(session.drill) key goal.label() { <GoalRow goal={goal}/> }
    </ul>
    if session.is_solved {
      <div class="solved" role="status">
        <p><strong>"Solved. "</strong>{lesson(session.drill)}</p>
        if session.drill.next() is some(next) {
          <button class="primary small" on.click={session.open(next)}>"Next drill"</button>
        }
      </div>
    }
  </section>
}

view GoalRow(goal: Goal) {
  live verdict = goal.judge(session.frames, session.step)

  <li class="goal" class.met={@verdict == :met} class.missed={@verdict is :missed(_)}>
    match @verdict {
      :open => <Icon name={icons.circle_dashed}/>
      :met => {
        <Icon name={icons.circle_check}/><span class="sr-only">"Met: "</span>
      }
      :missed(_) => {
        <Icon name={icons.circle_x}/><span class="sr-only">"Missed: "</span>
      }
    }
    <div>
      <strong>{goal.label()}</strong>
      if @verdict is :missed(why) { <small>{why}</small> }
    </div>
  </li>
}
