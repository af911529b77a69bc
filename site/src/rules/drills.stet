// The exercises: where the trains begin, and the list that the trainee is handed.
import ./plan { Plan }
import ./railway { Railway }

pub type Drill = diamond

pub table start(drill: Drill) -> Railway {
  :diamond => Railway([(:panvel_local, :pf2), (:csmt_fast, :um), (:kalyan_slow, :da)])
}

pub table given_plan(drill: Drill) -> Plan {
  :diamond => Plan([
    :request(:s5_harbour),
    :request(:s2_pf4),
    :move(:csmt_fast),
    :move(:panvel_local),
    :request(:s8_city),
    :move(:csmt_fast),
  ])
}
