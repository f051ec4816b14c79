// How many hours a project has, still needs and could still get.
part of state

// Anyone can add proposals, so saves and reservations use this, and don't read those.
pub fn State.approved_projects(self) -> Map<Text, Project> {
  claim every id: Text {
    identical(
      result.get(id),
      if @projects.row(id)?.status == :approved { @projects.row(id) } else { none },
    )
  }

  @projects.all_with_key(it => it.status, Status.approved.name).to_map()
}

// The hours that a project has reserved or observed, in order.
pub fn State.hours_held(self, project_id: Str) -> List<Hour> {
  @reservations.all_with_key(it => it.project, project_id).keys()
}

pub fn State.held(self, project_id: Str) -> Int {
  claim result == min(@reservation_count(project_id), 1 << 50)

  @reservations.count_by(it => it.project, project_id)
}

// What `held` counts, for proofs. They only trust an index's count up to 1 << 50.
pub spec fn State.reservation_count(self, project_id: Str) -> Int {
  @reservations.rows_with(it => it.project, project_id).size()
}

pub fn State.still_needed(self, id: Str, project: Project) -> Int { project.total - @held(id) }

pub fn State.is_free(self, hour: Hour, now: Moment) -> Bool {
  // The rules and the booking both call this, so only this claim would notice a mistake in it.
  claim result
    == (now < hours.start_of(hour)
      and @dark_hours.row(hour) is not none
      and @reservations.row(hour) is none)

  not hours.has_begun(hour, now) and @dark_hours.has(hour) and not @reservations.has(hour)
}

pub fn State.free_hours(self, now: Moment) -> Set<Hour> {
  claim every hour: Hour { result.has(hour) == @is_free(hour, now) }

  Set.of(@dark_hours.all().keys()).filter(hour => @is_free(hour, now))
}

pub fn State.usable(self, project: Project, now: Moment) -> Int {
  project.window.count(hour => @is_free(hour, now))
}

// This is negative if the project is short of hours.
pub fn State.spare(self, id: Str, project: Project, now: Moment) -> Int {
  @usable(project, now) - @still_needed(id, project)
}
