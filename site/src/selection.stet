// The signal or section that the trainee is asking about.
import ./rules/layout { Route, Section, Signal }
import ./rules/waits { blockages, status }
import ./saved
import ./session

pub type Subject = signal(Signal) | section(Section)

pub var subject = Subject.signal(saved.last_drill().signal)

// The route that the chosen signal is waiting for.
pub live awaited: Route? = if @subject is :signal(signal)
    and status(session.now, signal) is :waiting(route, _) {
  route
} else {
  none
}

pub fn select(subject: Subject) { @subject = subject }

// Whether a train, a failed detector or a lock on the section is keeping the chosen signal red.
pub fn is_blamed(section: Section) -> Bool {
  route = @awaited else return false
  blockages(session.now.railway.interlocking, route).any(obstacle => obstacle.section() == section)
}
