// The tests behind `State.rules` and `State.invariants`. Each compares the State before a change
// with the State after it.
part of state

fn invitations_name_their_sender(before: State, after: State, tx: Tx) -> Bool {
  after.invitations.all_changes(before.invitations, (_, _, sent) => {
    roles.is_scheduler(tx.role) and (sent is none or sent?.sender_id == tx.user_id)
  })
}

fn darkness_is_by_scheduler(before: State, after: State, tx: Tx) -> Bool {
  after.dark_hours.all_changes(before.dark_hours, (_, _, _) => roles.is_scheduler(tx.role))
}

fn taken_off_follows_darkness(before: State, after: State) -> Bool {
  State { dark_hours, taken_off, .. } = after
  dark_hours.all_changes(
    before.dark_hours,
    (hour, _, _) => taken_off.has(hour) != dark_hours.has(hour),
  )
    and taken_off.all_changes(before.taken_off, (hour, _, _) => {
      if taken_off.has(hour) {
        before.dark_hours.has(hour) and not dark_hours.has(hour)
      } else {
        dark_hours.has(hour)
      }
    })
}

// A project is never removed or handed over. All that a scheduler can do is change its status,
// refuse its request, or change its total and leave the same figure asked for.
fn edits_are_by_owner(before: State, after: State, tx: Tx) -> Bool {
  after.projects.all_changes(before.projects, (_, old_project, new_project) => {
    project = new_project else return false
    previous = old_project else return project.owner_id == tx.user_id
    if previous.owner_id == tx.user_id { return project.owner_id == tx.user_id }
    Project { status, was_ever_approved, revision, total, requested_total, .. } = project
    is_refusal = total == previous.total and requested_total is none
    asks_the_same = (requested_total else total) == (previous.requested_total else previous.total)
    roles.is_scheduler(tx.role)
      and (is_refusal or asks_the_same)
      and project
        == Project { ..previous, status, was_ever_approved, revision, total, requested_total }
  })
}

// It looks at both statuses, so that a higher total can't slip in along with a verdict.
fn totals_rise_by_grant(before: State, after: State, tx: Tx) -> Bool {
  after.projects.all_changes(before.projects, (_, old_project, new_project) => {
    (some(previous), some(project)) = (old_project, new_project) else return true
    is_bound = previous.status is :approved | :on_hold or project.status is :approved | :on_hold
    is_grant = roles.is_scheduler(tx.role)
      and previous.requested_total is some(requested)
      and project.total <= requested
    project.total <= previous.total or not is_bound or is_grant
  })
}

// So a decision about an older version is refused, even if the project has been changed back.
fn revisions_rise(before: State, after: State) -> Bool {
  after.projects.all_changes(before.projects, (_, old_project, new_project) => {
    (some(previous), some(project)) = (old_project, new_project) else return true
    project.revision > previous.revision
  })
}

fn verdicts_are_by_scheduler(before: State, after: State, tx: Tx) -> Bool {
  after.projects.all_new_values(
    before.projects,
    project => project.status,
    status => status is :proposed | :withdrawn or roles.is_scheduler(tx.role),
  )
}

// Otherwise a scheduler could publish a proposal that its astronomer had taken back.
fn withdrawals_are_by_owner(before: State, after: State, tx: Tx) -> Bool {
  after.projects.all_changes(before.projects, (_, old_project, new_project) => {
    (some(previous), some(project)) = (old_project, new_project) else return true
    if project.status == previous.status { return true }
    if project.status is :proposed | :withdrawn { return previous.owner_id == tx.user_id }
    previous.status is not :withdrawn
  })
}

// `was_ever_approved` is what lets every astronomer see a project.
fn is_published_by_approval(before: State, after: State, tx: Tx) -> Bool {
  after.projects.all_changes(before.projects, (_, old_project, new_project) => {
    project = new_project else return true
    was_public = old_project?.was_ever_approved else false
    is_approval = roles.is_scheduler(tx.role)
      and project.status is :approved
      and old_project?.status != :approved
    project.was_ever_approved == (was_public or is_approval)
  })
}

fn proposals_are_within_limit(before: State, after: State) -> Bool {
  after.projects.all_changes(before.projects, (_, old_project, new_project) => {
    project = new_project else return true
    project.status is not :proposed
      or old_project?.status == :proposed
      or after.projects.count_by(it => it.waiting, project.owner_id) <= max_waiting
  })
}

fn new_projects_are_within_limit(before: State, after: State) -> Bool {
  after.projects.all_changes(before.projects, (_, old_project, new_project) => {
    (none, some(project)) = (old_project, new_project) else return true
    after.projects.count_by(it => it.undecided, project.owner_id) <= max_undecided
  })
}

fn early_histories_are_within_limit(before: State, after: State, tx: Tx) -> Bool {
  after.projects.all_changes(before.projects, (id, old_project, new_project) => {
    (some(previous), some(project)) = (old_project, new_project) else return true
    is_withdrawal = previous.status is not :withdrawn and project.status is :withdrawn
    previous.was_ever_approved
      or roles.is_scheduler(tx.role)
      or is_withdrawal
      or before.events.count_under(id) < max_early_events
  })
}

fn may_take_hours(before: State, after: State, tx: Tx) -> Bool {
  after.reservations.all_changes(before.reservations, (hour, _, taken) => {
    reservation = taken else return true
    project = after.projects.get(reservation.project_id) else return false
    project.status is :approved
      and project.owner_id == tx.user_id
      and not hours.has_begun(hour, tx.now)
  })
}

fn may_free_hours(before: State, after: State, tx: Tx) -> Bool {
  after.reservations.all_changes(before.reservations, (hour, freed, _) => {
    reservation = freed else return true
    is_owner = before.projects.get(reservation.project_id)?.owner_id == tx.user_id
    roles.is_scheduler(tx.role) or (is_owner and not hours.has_begun(hour, tx.now))
  })
}

fn leaves_nobody_short(before: State, after: State, now: Moment) -> Bool {
  after.approved_projects().all((id, project) => {
    loses_no_hour(before, after, id, project)
      or after.usable(project, now) >= after.still_needed(id, project)
  })
}

// Whether this change lets no other project take an hour in this one's window.
fn loses_no_hour(before: State, after: State, id: Str, project: Project) -> Bool {
  after.reservations.all_changes(before.reservations, (hour, _, taken) => {
    reservation = taken else return true
    reservation.project_id == id or not project.window.has(hour)
  })
}

// Gets from what `booking.book` claims to the rule. Without it, the proof isn't always found.
pub proof fn booking_is_fair(before: State, after: State, id: Str, wanted: Set<Hour>, now: Moment) {
  require every hour: Hour {
    if wanted.has(hour) {
      after.reservations.row(hour)?.project_id == id
    } else {
      after.reservations.row(hour) == before.reservations.row(hour)
    }
  }

  require every other_id, other in after.projects.contents() {
    if other_id != id and other.status is :approved and other.window.has_any(wanted) {
      after.spare(other_id, other, now) >= 0
    }
  }

  claim leaves_nobody_short(before, after, now)
}

// The same, for what `booking.move` claims.
pub proof fn move_is_fair(before: State, after: State, id: Str, to: Hour, now: Moment) {
  require after.reservations.row(to)?.project_id == id
  require every hour: Hour {
    hour == to
      or after.reservations.row(hour) is none
      or after.reservations.row(hour) == before.reservations.row(hour)
  }

  require every other_id, other in after.projects.contents() {
    if other_id != id and other.status is :approved and other.window.has(to) {
      after.spare(other_id, other, now) >= 0
    }
  }

  claim leaves_nobody_short(before, after, now)
}

fn marks_are_in_range(before: State, after: State, now: Moment) -> Bool {
  for_darkness =
    after.dark_hours.all_changes(before.dark_hours, (hour, _, _) => hours.can_be_marked(hour, now))

  for_windows = after.projects.all_changes(before.projects, (_, old_project, new_project) => {
    project = new_project else return true
    previous = old_project else return project.window.all(hour => hours.can_be_marked(hour, now))
    project.window.all(hour => previous.window.has(hour) or hours.can_be_marked(hour, now))
      and previous.window.all(hour => project.window.has(hour) or hours.can_be_marked(hour, now))
  })

  for_darkness and for_windows
}

fn changes_are_in_history(before: State, after: State) -> Bool {
  after.projects.all_changes(before.projects, (id, _, _) => has_new_event(before, after, id))
    and after.reservations.all_changes(before.reservations, (_, freed, taken) => {
      if freed is some(it) and not has_new_event(before, after, it.project_id) { return false }
      reservation = taken else return true
      has_new_event(before, after, reservation.project_id)
    })
}

fn has_new_event(before: State, after: State, project_id: Str) -> Bool {
  after.events.count_under(project_id) > before.events.count_under(project_id)
}

fn news_follows_history(before: State, after: State, tx: Tx) -> Bool {
  none_is_missing = after.events.all_changes(before.events, ((id, event_id), _, _) => {
    project = after.projects.get(id) else return true
    project.owner_id == tx.user_id or after.news.get((project.owner_id, event_id)) == id
  })

  none_is_extra = after.news.all_changes(before.news, ((reader_id, event_id), _, notice) => {
    id = notice else return true
    is_new = after.events.has((id, event_id)) and not before.events.has((id, event_id))
    is_new and after.owns(reader_id, id) and reader_id != tx.user_id
  })

  none_is_missing and none_is_extra
}

fn dismissals_are_by_reader(before: State, after: State, tx: Tx) -> Bool {
  after.news.all_changes(
    before.news,
    ((reader_id, _), old_notice, _) => old_notice is none or reader_id == tx.user_id,
  )
}

// ## Invariants
// Each of these could be broken from either side, so each looks at two tables' changes.

fn reserved_hours_are_dark(before: State, after: State) -> Bool {
  State { dark_hours, reservations, .. } = after
  reservations.all_changes(
    before.reservations,
    (hour, _, taken) => taken is none or dark_hours.has(hour),
  )
    and dark_hours.all_changes(
      before.dark_hours,
      (hour, _, _) => dark_hours.has(hour) or not reservations.has(hour),
    )
}

fn reserved_hours_are_in_window(before: State, after: State) -> Bool {
  start_inside = after.reservations.all_changes(before.reservations, (hour, _, taken) => {
    reservation = taken else return true
    after.projects.get(reservation.project_id) is some(project) and project.window.has(hour)
  })

  stay_inside = after.projects.all_changes(before.projects, (id, old_project, new_project) => {
    previous = old_project else return true
    project = new_project else return false
    after.hours_held(id).all(hour => project.window.has(hour) or not previous.window.has(hour))
  })

  start_inside and stay_inside
}

fn holdings_are_within_totals(before: State, after: State) -> Bool {
  start_within = after.reservations.all_changes(before.reservations, (_, _, taken) => {
    reservation = taken else return true
    after.is_within_total(reservation.project_id)
  })

  stay_within = after.projects.all_changes(before.projects, (id, old_project, new_project) => {
    previous = old_project else return true
    project = new_project else return false
    project.total >= previous.total or after.is_within_total(id)
  })

  start_within and stay_within
}

fn State.is_within_total(self, id: Str) -> Bool {
  @projects.get(id) is some(project) and @held(id) <= project.total
}

fn private_rows_follow_projects(before: State, after: State) -> Bool {
  for_cases = after.science_cases.all_changes(before.science_cases, (id, _, saved) => {
    stored = saved else return true
    after.owns(stored.owner, id)
  })

  for_events = after.events.all_changes(before.events, ((id, _), _, saved) => {
    stored = saved else return true
    after.owns(stored.owner, id)
  })

  owners_stay = after.projects.all_changes(before.projects, (id, old_project, _) => {
    previous = old_project else return true
    after.owns(previous.owner_id, id)
  })

  for_cases and for_events and owners_stay
}

fn State.owns(self, user_id: Str, project_id: Str) -> Bool {
  @projects.get(project_id)?.owner_id == user_id
}

// What that invariant says of all the rows at once. The proofs about privacy rest on it.
pub spec fn State.is_well_filed(self) -> Bool {
  (every id: Text {
    if @science_cases.row(id) is some(stored) { @owns(stored.owner, id) }
  })
    and every key: (Text, Text) {
      if @events.row(key) is some(stored) { @owns(stored.owner, key.0) }
    }
}

pub proof fn new_state_is_well_filed() { claim State {}.is_well_filed() }
