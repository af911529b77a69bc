// The exercises: where the trains begin, the list that the trainee is handed, and what's wanted.
import ./frame { Frame }
import ./goals { Goal }
import ./layout { Signal }
import ./plan { Fault, Plan }
import ./railway { Railway }

// A drill opens at the step where its trouble shows, with the signal that's in question chosen.
pub table Drill | title: Str           | opening_step: Size | signal: Signal {
  diamond       | "The diamond"        | 8                  | :s2
  forgotten     | "Nobody asked"       | 15                 | :s3
  dead_detector | "Dead detector"      | 4                  | :s2
  wrong_line    | "Safe, but wrong"    | 7                  | :s5
  put_back      | "Back to red"        | 8                  | :s1
  gridlock      | "Gridlock"           | 29                 | :s4
  diversion     | "Change of platform" | 11                 | :s1
  free_play     | "Free play"          | 0                  | :s2
}

pub table brief(drill: Drill) -> Str {
  :diamond       => "The CSMT fast is ready to go, but S2 is red. Find out what's holding it, and then reorder the list so that it doesn't have to wait."
  :forgotten     => "The Kalyan slow is ready at platform 1. The line ahead is empty and nothing has failed, yet S3 stays red. Get the train away."
  :dead_detector => "The detector at platform 3 has failed, and the technician is an hour away. Get the Ladies special to CSMT without it."
  :wrong_line    => "S5 is green, and the Panvel local is about to go. Play on to see where it ends up, and then put that right."
  :put_back      => "The Kalyan fast has greens all the way. Click a stretch of track ahead of it and fail its detector. See what stays locked, and then repair it."
  :gridlock      => "It's the evening peak, and five trains are at red signals. Ask each signal in turn, and follow the trail. Replacing one line frees them all."
  :diversion     => "Platform 2's detector has failed ahead of the Kalyan fast, and its route is still locked. Cancel what's in the way, and send it through platform 1 instead."
  :free_play     => "Six trains, and an empty list. Click a signal to request a route from it, add a movement, and press Play."
}

// What the trainee is told once the drill is solved.
pub table lesson(drill: Drill) -> Str {
  :diamond       => "Routes that share even one section exclude each other, and whichever locks it first goes first."
  :forgotten     => "Red is a signal's normal state. An empty line isn't enough, since someone has to ask for a route."
  :dead_detector => "The interlocking can't tell a failed detector from a train, so it assumes the train."
  :wrong_line    => "The interlocking keeps trains apart, but doesn't know where they're going. That's your job."
  :put_back      => "The signal drops at once, but the route stays locked, since a driver may already have seen it clear."
  :gridlock      => "A route that's locked for a train that can't reach it holds up everything that needs its track."
  :diversion     => "Taking a route back costs time. It stays locked for as long as a driver who saw the signal clear may need to stop."
  :free_play     => "The junction is clear. Can you do it without holding a single train?"
}

pub table goals_of(drill: Drill) -> List<Goal> {
  :diamond       => [:never_held(:csmt_fast), :all_home, :first_over_diamond(:csmt_fast, :s2)]
  :dead_detector => [:stays_failed(:pf3), :all_home]
  :put_back      => [:signal_put_back, :all_home, :passes_after_repair(:kalyan_fast)]
  :diversion     => [:all_home, :diverted(:kalyan_fast, :s1_pf2, :s1_pf1)]
  else           => [:all_home]
}

pub table start(drill: Drill) -> Railway {
  :diamond       => Railway([(:panvel_local, :pf2), (:csmt_fast, :um)])
  :forgotten     => Railway([(:kalyan_slow, :da), (:csmt_slow, :pf3)])
  :dead_detector => Railway([(:ladies_special, :um)])
  :wrong_line    => Railway([(:panvel_local, :pf2), (:kalyan_fast, :da)])
  :put_back      => Railway([(:kalyan_fast, :da)])
  :gridlock      => Railway([(:kalyan_slow, :pf2), (:panvel_local, :da), (:csmt_fast, :um), (:csmt_slow, :uh), (:ladies_special, :pf4)])
  :diversion     => Railway([(:kalyan_fast, :da)])
  :free_play     => Railway([(:kalyan_slow, :pf1), (:kalyan_fast, :da), (:panvel_local, :pf2), (:csmt_fast, :um), (:csmt_slow, :uh), (:ladies_special, :pf4)])
}

pub table given_plan(drill: Drill) -> Plan {
  :diamond       => Plan([
    :request(:s5_harbour),
    :request(:s2_pf4),
    :move(:csmt_fast),
    :move(:panvel_local),
    :request(:s8_city),
    :move(:csmt_fast),
  ])
  :forgotten     => Plan([
    :request(:s1_pf1),
    :move(:kalyan_slow),
    :request(:s6_city),
    :move(:kalyan_slow),
    :move(:csmt_slow),
  ])
  :dead_detector => Plan(
    [:request(:s2_pf3), :move(:ladies_special), :request(:s6_city), :move(:ladies_special)],
    faults: [Fault { step: 1, section: :pf3, has_failed: true }],
  )
  :wrong_line    => Plan([
    :request(:s5_main),
    :request(:s1_pf2),
    :request(:s5_harbour),
    :move(:panvel_local),
    :move(:kalyan_fast),
    :move(:kalyan_fast),
  ])
  :put_back      => Plan([:request(:s5_main), :request(:s1_pf2), :move(:kalyan_fast), :move(:kalyan_fast)])
  :gridlock      => Plan([
    :request(:s3_harbour),
    :request(:s6_city),
    :request(:s1_pf2),
    :request(:s5_main),
    :request(:s2_pf3),
    :request(:s8_city),
    :request(:s4_pf4),
    :request(:s8_city),
    :move(:kalyan_slow),
    :move(:ladies_special),
    :move(:csmt_fast),
    :move(:csmt_fast),
    :move(:csmt_slow),
    :move(:csmt_slow),
    :move(:panvel_local),
    :move(:panvel_local),
  ])
  :diversion     => Plan(
    [:request(:s1_pf2), :move(:kalyan_fast), :request(:s5_main), :move(:kalyan_fast)],
    faults: [Fault { step: 5, section: :pf2, has_failed: true }],
  )
  :free_play     => Plan([])
}

pub fn Drill.next(self) -> Drill? { Drill.all.get(Int(self) + 1) }

// Whether a whole run meets all of the drill's goals.
pub fn Drill.is_solved_by(self, frames: [Frame]) -> Bool {
  require frames.size > 0

  claim result == (frames.size > 1 and every goal in goals_of(self) { goal.is_met(frames, true) })

  goals_of(self).all(goal => goal.judge(frames, frames.size - 1) == :met)
}
