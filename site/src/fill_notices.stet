// What "Fill in" says about the hours that it couldn't clear, and those that it didn't mark.
import icons
import icons { Icon }
import ../../share/hours { Hour }
import ../../share/labels

// The words in which one editor's warning differs from the other's.
pub data Warning {
  problem: Text,  // as in "Crab is too low"
  stays: Text,    // as in "in the window"
  remedies: List<Remedy>,
}

pub type Remedy = move | give_back | release

fn Remedy.applied_to(self, them: Str) -> Text {
  match self {
    :move => "move {them}"
    :give_back => "give {them} back"
    :release => "release {them}"
  }
}

fn Warning.about(self, count: Int) -> Text {
  (subject, them) = if count == 1 { ("It stays", "it") } else { ("They stay", "them") }
  remedies = @remedies.map(remedy => remedy.applied_to(them)).join(" or ")
  "{@problem} in {count.with_noun("reserved hour", "reserved hours")}. {subject} reserved and {@stays}. You can {remedies} on the calendar, and then fill in again."
}

pub view UnsuitableNotice(reservations: List<Hour>, warning: Warning) {
  if not reservations.is_empty() {
    // The focus brings it into view, where a phone would have it behind the bar with Save.
    <div class="alert warning unsuitable" role="alert" tabindex="-1" autofocus>
      <Icon name={icons.triangle_alert}/>
      <div>
        <p>{warning.about(reservations.size)}</p>
        <ul aria-label="Reserved hours that don't suit" tabindex="0">
          for hour in reservations { <li>{labels.hour(hour)}</li> }
        </ul>
      </div>
    </div>
  }
}

pub view LeftOutNotice(count: Int) {
  if count > 0 {
    <p class="alert left-out" role="status">
      "Left out {labels.count(count)} that a scheduler took off the dark hours. To put one back, mark it by hand and save."
    </p>
  }
}
