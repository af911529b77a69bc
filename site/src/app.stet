import ./diagram/diagram { Diagram }
import ./session

view Page() {
  <main>
    <h1>"Why the Signal Stays Red"</h1>
    <Diagram/>
    <button on.click={session.go_to(session.step - 1)}>"Step back"</button>
    <button on.click={session.go_to(session.step + 1)}>"Next step"</button>
  </main>
}
