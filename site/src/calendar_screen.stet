// The dark hours that are still to come.
import ../../share/labels
import ../../src/darkness
import ./layout { Shell }

view CalendarScreen() at "/" in Shell {
  live dark_hours = await Server.darkness.upcoming()

  <h1>"Calendar"</h1>
  if @dark_hours.is_empty() { <p class="empty">"No dark hours have been entered yet."</p> }
  <ul class="list">
    for hour in @dark_hours { <li>{labels.hour(hour)}</li> }
  </ul>
}
