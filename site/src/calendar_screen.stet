// The dark hours that are still to come.
import ../../share/labels
import ../../src/darkness
import ./layout { Layout }

view CalendarScreen() at "/" in Layout {
  live dark_hours = await Server.darkness.upcoming()

  <header>
    <h1>"Calendar"</h1>
    <button on.click={Server.sign_out("/")}>"Sign out"</button>
  </header>
  if @dark_hours.is_empty() { <p class="empty">"No dark hours have been entered yet."</p> }
  <ul class="list">
    for hour in @dark_hours { <li>{labels.hour(hour)}</li> }
  </ul>
}
