import ./drills { Drill, given_plan, goals_of, start }
import ./faults { add_fault }
import ./goals { Verdict }
import ./layout { Section }
import ./plan { Fault, Order, Plan }
import ./railway { Railway }
import ./run { run }

pub const one_train = Railway([(:kalyan_slow, :da)])

pub fn failure(step: Int, section: Section) -> Fault { Fault { step, section, has_failed: true } }

pub fn repair(step: Int, section: Section) -> Fault { Fault { step, section, has_failed: false } }

// For a test's parameter. Its step is small, so that it often falls within the run.
pub type DrawnFault = (u8, Section, Bool)

pub fn faults_from(drawn: [DrawnFault]) -> List<Fault> {
  drawn.map(((step, section, has_failed)) => Fault { step, section, has_failed })
}

// The verdict on each of the drill's goals, at the end of the run.
pub fn verdicts(drill: Drill, plan: Plan) -> List<Verdict> {
  frames = run(start(drill), plan)
  goals_of(drill).map(goal => goal.judge(frames, frames.size - 1))
}

// The change that each drill's brief leads to.
pub fn solution(drill: Drill) -> Plan {
  var plan = given_plan(drill)
  match drill {
    :diamond => plan.lines.swap(0, 1)
    :forgotten => plan.insert(4, :request(:s3_main))
    :dead_detector => {
      plan.lines[0].order = :request(:s2_pf4)
      plan.lines[2].order = :request(:s8_city)
    }
    :wrong_line => plan.lines.swap(0, 2)
    :put_back => {
      add_fault(edit plan, 0, failure(9, :t3))
      add_fault(edit plan, 1, repair(10, :t3))
    }
    :gridlock => plan.lines[2].order = :request(:s1_pf1)
    :diversion => for order in by_platform_1 { plan.insert(plan.lines.size, order) }
    :free_play => plan = Plan(one_at_a_time)
  }

  plan
}

const by_platform_1: List<Order> = [
  :cancel(:s1_pf2), :cancel(:s5_main), :request(:s1_pf1), :request(:s3_main),
]

pub const one_at_a_time: List<Order> = [
  :request(:s3_main), :move(:kalyan_slow), :request(:s5_harbour), :move(:panvel_local),
  :request(:s1_pf2), :move(:kalyan_fast), :request(:s5_main), :move(:kalyan_fast),
  :request(:s8_city), :move(:ladies_special), :request(:s2_pf3), :move(:csmt_fast),
  :request(:s4_pf4), :move(:csmt_slow), :request(:s6_city), :move(:csmt_fast),
  :request(:s8_city), :move(:csmt_slow),
]
