// Where a scheduler enters each night's dark hours.
import ../../share/hours
import ../../share/sky
import ../../share/weeks
import ../../src/darkness
import ./fill_notices { Warning }
import ./layout { Shell }
import ./sketch_editor { SketchEditor }

const not_dark = Warning {
  problem: "The almanac has twilight or the Moon",
  stays: "marked as dark",
  remedies: [:release],
}

view DarknessScreen() at "/dark-hours" in Shell {
  live sheet = await Server.darkness.sheet()
  live upcoming = @sheet.marked.keys().filter(hour => not hours.has_begun(hour, @sheet.now))

  // Filling in starts after what has been entered, so that it doesn't clear hours marked by hand.
  live first_blank = @upcoming.max().map(last => weeks.shifted(hours.night_of(last), 1))
    else hours.tonight(@sheet.now)

  <title>"Dark hours"</title>
  <header>
    <hgroup>
      <h1>"Dark hours"</h1>
      <p>"Only these hours can be reserved. Still to come: {@upcoming.size.with_commas()}."</p>
    </hgroup>
  </header>
  <SketchEditor
    sheet={@sheet}
    suits={hour => sky.is_dark(hour)}
    warning={not_dark}
    fill_range={(@first_blank, weeks.shifted(@first_blank, weeks.nights_per_page - 1))}
    on.save={await Server.darkness.mark(value)}
  >
    <hgroup>
      <h3>"Start from the almanac"</h3>
      <p>
        "It marks each whole hour without twilight or Moon. You can correct it before you save."
      </p>
    </hgroup>
  </SketchEditor>
}
