// What the server saves, and the rules that it follows. Rows are held in memory, and each change is
// synced to a log on disk before the reply is sent.
part rules
part supply

import server/members
import server/private_rows { Private }
import server/saved_state { Tx }
import server/store
import ../share/hours { Hour }
import ./project { Event, Project, ScienceCase, Status }
import ./roles { Role }

// A form shows the message that follows each `where`.
pub type UserName = Text
  where not it.is_blank() and it.char_count() <= 100, "Enter a name of up to 100 characters."

// Anyone can join, so these keep one account from burying the scheduler or filling the server.
pub const max_waiting = 20
pub const max_undecided = 40  // proposals that are waiting or withdrawn, and were never approved
pub const max_early_events = 1_000  // in the history of a project that has never been approved

pub data ProjectIndexes {
  waiting: store.Index<Text>,    // the proposals that await a verdict, by their astronomer's id
  undecided: store.Index<Text>,  // those that `max_undecided` counts, by their astronomer's id
  status: store.Index<Text>,     // every project, by the name of its status
}

pub ProjectIndexes is store.Indexes<Text, Project> {
  fn add_keys(edit self, _id: Text, project: Project) {
    if project.status is :proposed { @waiting.add(project.owner_id) }
    if project.status is :proposed | :withdrawn and not project.was_ever_approved {
      @undecided.add(project.owner_id)
    }

    @status.add(project.status.name)
  }
}

pub data Reservation { project_id: Text }

pub data ReservationIndexes { project: store.Index<Text> }

pub ReservationIndexes is store.Indexes<Hour, Reservation> {
  fn add_keys(edit self, _hour: Hour, reservation: Reservation) {
    @project.add(reservation.project_id)
  }
}

pub data Invitation { sender_id: Text }

pub data InvitationIndexes { sender: store.Index<Text> }

pub InvitationIndexes is store.Indexes<Text, Invitation> {
  fn add_keys(edit self, _invitee_id: Text, invitation: Invitation) {
    @sender.add(invitation.sender_id)
  }
}

// access.stet says who may see which of these rows.
pub type State {
  // By user id. Show these to others, and not email addresses.
  pub names: store.Table<Text, UserName> = store.Table(),

  // Each person's latest invitation, by their user id. It may have been accepted since. Those that
  // were sent before this table was added aren't here.
  pub invitations: store.Table<Text, Invitation, store.InMemory, InvitationIndexes> = store.Table(),

  pub dark_hours: store.Table<Hour, ()> = store.Table(),

  // The hours that a scheduler took off the dark hours, and that nobody has put back. Those that
  // were taken off before this table was added aren't here.
  pub taken_off: store.Table<Hour, ()> = store.Table(),

  // by id
  pub projects: store.Table<Text, Project, store.InMemory, ProjectIndexes> = store.Table(),
  pub science_cases: store.Table<Text, Private<ScienceCase>> = store.Table(),  // by project id

  // The key is the hour, so no hour can belong to two projects.
  pub reservations: store.Table<Hour, Reservation, store.InMemory, ReservationIndexes> =
    store.Table(),

  // By project id, and then event id.
  pub events: store.Table<(Text, Text), Private<Event>> = store.Table(),

  // The project's id for each event that its astronomer hasn't dismissed, by user id and event id.
  pub news: store.Table<(Text, Text), Text> = store.Table(),
}

pub State is store.Tables

pub const database = saved_state.Database<State>.new()

// Users sign in with an email address that they've shown is theirs. Their session is in a cookie.
pub const store_options: saved_state.Options = saved_state.Options {
  members: members.Options {
    token_transport: :cookie,
    names: :confirmed_emails,
    // So that an admin who leaves can be removed by another.
    top_role: Role.admin.rank(),
  },
}

pub State is saved_state.Stored {
  keeps_members = true
  keeps_jobs = true
  staff_role = Role.scheduler.rank()  // The lowest rank for an export that takes `Staff`.

  fn rules(before: State, after: State, edit tx: Tx) {
    // A new table won't compile until it's listed here. Give it a rule in rules.stet.
    State {
      names,
      invitations: _,
      dark_hours: _,
      taken_off: _,
      projects: _,
      science_cases,
      reservations: _,
      events,
      news: _,
    } = after

    only_own_name = names.all_changes(before.names, (id, _, _) => id == tx.user_id)
    kept_names = tx.keeps_rule(
      "only a scheduler can set someone else's name",
      only_own_name or roles.is_scheduler(tx.role),
    )
    proved require kept_names

    kept_senders = tx.keeps_rule(
      "only a scheduler sends or ends an invitation, and it's saved as its sender's",
      invitations_name_their_sender(before, after, tx),
    )
    proved require kept_senders

    kept_cases = tx.keeps_rule(
      "only its author edits a science case",
      science_cases.all_changes(before.science_cases, (id, _, _) => after.owns(tx.user_id, id)),
    )
    proved require kept_cases

    kept_history =
      tx.keeps_rule("history is never rewritten", events.all_old_rows(before.events, _ => false))
    proved require kept_history

    kept_darkness = tx.keeps_rule(
      "only a scheduler enters dark hours",
      darkness_is_by_scheduler(before, after, tx),
    )
    proved require kept_darkness

    kept_taken_off = tx.keeps_rule(
      "an hour that's taken off the dark hours is remembered until it's put back",
      taken_off_follows_darkness(before, after),
    )
    proved require kept_taken_off

    kept_owners = tx.keeps_rule(
      "only its astronomer proposes or edits a project",
      edits_are_by_owner(before, after, tx),
    )
    proved require kept_owners

    kept_verdicts = tx.keeps_rule(
      "only a scheduler approves, declines or holds a project",
      verdicts_are_by_scheduler(before, after, tx),
    )
    proved require kept_verdicts

    kept_allotments = tx.keeps_rule(
      "an approved or held project's total only rises when a scheduler grants its request",
      totals_rise_by_grant(before, after, tx),
    )
    proved require kept_allotments

    kept_revisions =
      tx.keeps_rule("each change to a project raises its revision", revisions_rise(before, after))
    proved require kept_revisions

    kept_withdrawals = tx.keeps_rule(
      "only its astronomer withdraws a project, or brings it back",
      withdrawals_are_by_owner(before, after, tx),
    )
    proved require kept_withdrawals

    kept_private = tx.keeps_rule(
      "a project is private until a scheduler approves it, and public from then on",
      is_published_by_approval(before, after, tx),
    )
    proved require kept_private

    kept_waiting = tx.keeps_rule(
      "no astronomer has too many proposals waiting",
      proposals_are_within_limit(before, after),
    )
    proved require kept_waiting

    kept_undecided = tx.keeps_rule(
      "no astronomer piles up proposals that have no verdict",
      new_projects_are_within_limit(before, after),
    )
    proved require kept_undecided

    kept_short = tx.keeps_rule(
      "an astronomer can only withdraw a proposal whose history is full",
      early_histories_are_within_limit(before, after, tx),
    )
    proved require kept_short

    kept_taking = tx.keeps_rule(
      "an hour is reserved before it begins, by an approved project's astronomer",
      may_take_hours(before, after, tx),
    )
    proved require kept_taking

    kept_freeing = tx.keeps_rule(
      "an hour is freed by a scheduler, or by its astronomer before it begins",
      may_free_hours(before, after, tx),
    )
    proved require kept_freeing

    kept_fair = tx.keeps_rule(
      "nobody takes an hour that leaves another approved project short",
      leaves_nobody_short(before, after, tx.now),
    )
    proved require kept_fair

    kept_dates = tx.keeps_rule(
      "dark hours and windows only change from the next hour until 730 nights ahead",
      marks_are_in_range(before, after, tx.now),
    )
    proved require kept_dates

    kept_record = tx.keeps_rule(
      "each change to a project or its hours goes in its history",
      changes_are_in_history(before, after),
    )
    proved require kept_record

    kept_news = tx.keeps_rule(
      "an astronomer's news is just what others do to their projects",
      news_follows_history(before, after, tx),
    )
    proved require kept_news

    kept_notices = tx.keeps_rule(
      "a notice stays until its astronomer dismisses it",
      dismissals_are_by_reader(before, after, tx),
    )
    proved require kept_notices
  }

  fn invariants(before: State, after: State, edit checks: saved_state.Checks) {
    kept_dark = checks.keeps_rule("a reserved hour is dark", reserved_hours_are_dark(before, after))
    proved require kept_dark

    kept_in_window = checks.keeps_rule(
      "a reserved hour is inside its project's window",
      reserved_hours_are_in_window(before, after),
    )
    proved require kept_in_window

    kept_totals = checks.keeps_rule(
      "no project holds more hours than its total",
      holdings_are_within_totals(before, after),
    )
    proved require kept_totals

    kept_filing = checks.keeps_rule(
      "a science case or a history entry is saved under its project's astronomer",
      private_rows_follow_projects(before, after),
    )
    proved require kept_filing

    // At a start every row is new. Without these two steps, that proof isn't always found.
    proved require every id: Text {
      if checks.have_passed()
          and after.science_cases.row(id) is some(stored)
          and before.science_cases.row(id) is none {
        after.owns(stored.owner, id)
      }
    }

    proved require every key: (Text, Text) {
      if checks.have_passed()
          and after.events.row(key) is some(stored)
          and before.events.row(key) is none {
        after.owns(stored.owner, key.0)
      }
    }

    proved require if before.is_well_filed() and checks.have_passed() { after.is_well_filed() }
  }
}
