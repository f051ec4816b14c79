// A project, as it's saved. A form shows the message that follows each `where`.
import ../share/hours { Hour }
import ../share/sky { Position }

pub type Title = Text
  where not it.is_blank() and it.char_count() <= 100, "Enter a title of up to 100 characters."

// The calendar calls a project by its target, so that has to be short.
pub type Target = Text
  where not it.is_blank() and it.char_count() <= 30, "Name the target in up to 30 characters."

// A whole year has 4,380 hours of night.
pub type Total = Int where 1 <= it <= 4_380, "Enter a whole number of hours, from 1 to 4,380."

pub type ScienceCase = Text where it.char_count() <= 4_000, "Keep this to 4,000 characters."

pub type Note = Text where it.char_count() <= 500, "Keep this to 500 characters."

pub type RightAscension = F64 where 0.0 <= it <= 360.0, "Enter degrees, from 0 to 360."
pub type Declination = F64 where -90.0 <= it <= 90.0, "Enter degrees, from -90 to 90."

pub table Status | label: Str {
  proposed       | "Proposed"
  approved       | "Approved"
  on_hold        | "On hold"
  declined       | "Declined"
  withdrawn      | "Withdrawn"
}

// A project with such a status has been given its total, and only a scheduler can give it more.
pub fn Status.has_allotment(self) -> Bool { self is :approved | :on_hold }

pub data Project {
  owner_id: Text,
  title: Title,
  target: Target,
  right_ascension: RightAscension? = none,
  declination: Declination? = none,
  total: Total,               // the hours that it needs in all
  window: Set<Hour> = Set(),  // the hours when its target is high enough
  status: Status = :proposed,
  was_ever_approved: Bool = false,
  number: Int = 0,    // how many projects came before it, which gives it its color
  revision: Int = 1,  // This goes up with each change, so that no verdict overlooks one.

  // A higher total that awaits a scheduler's answer, and counts for nothing until then.
  requested_total: Total? = none,
}
  where requested_total is none
    or (requested_total is some(requested)
      and requested > total
      and status.has_allotment()
      and was_ever_approved)

pub fn Project.position(self) -> Position? {
  Position { right_ascension: try @right_ascension, declination: try @declination }
}

// A line of a project's history. `deed` follows its author's name, as in "approved the project".
pub data Event { at: Moment, author_id: Text, deed: Text, note: Text }
