// Compares the calendar, the suggestions and the booking with a plain model of the brief. The model
// has one night of ten hours, numbered from 0, and shares no code with them.
import ./booking
import ./state { approved, change }
import ./suggestions

type Tick = Int where 0 <= it < 10
type Which = Int where 0 <= it < 3
type Need = Int where 1 <= it <= 5

data ModelProject { from: Tick, to: Tick, total: Need, is_on_hold: Bool }

type Step =
  | reserve(Which, Tick)
  | reserve_two(Which, Tick, Tick)
  | move(Which, Tick, Tick)
  | free(Tick)
  | raise_total(Which)
  | toggle_hold(Which)
  | pass_hour

data Model {
  projects: List<ModelProject>,
  moonlit: Tick,
  holders: List<Int?> = List.filled(10, none),
  hours_begun: Int = 0,
}

fn Model.can_use(self, who: Int, tick: Int) -> Bool {
  ModelProject { from, to, .. } = @projects[who]
  min(from, to) <= tick <= max(from, to)
    and tick != @moonlit
    and tick >= @hours_begun
    and @holders[tick] is none
}

fn Model.need(self, who: Int) -> Int {
  @projects[who].total - @holders.count(holder => holder == who)
}

fn Model.spare(self, who: Int) -> Int {
  List.filled_by(10, tick => tick).count(tick => @can_use(who, tick)) - @need(who)
}

fn Model.rivals(self, who: Int, tick: Int) -> List<Int> {
  [0, 1, 2].filter(
    other => other != who
      and not @projects[other].is_on_hold
      and @need(other) > 0
      and @can_use(other, tick)
  )
}

// Takes the hours one at a time, and gives up if any of them would leave a rival short.
fn Model.after_taking(self, who: Int, ticks: [Int]) -> Model? {
  var next = copy self
  for tick in ticks {
    if next.projects[who].is_on_hold or next.need(who) == 0 or not next.can_use(who, tick) {
      return none
    }

    losers = next.rivals(who, tick)
    next.holders[tick] = who
    if losers.any(loser => next.spare(loser) < 0) { return none }
  }

  next
}

// Makes the trade, and then looks at whether anyone who wanted the new hour is short.
fn Model.after_moving(self, who: Int, from: Int, to: Int) -> Model? {
  if @projects[who].is_on_hold or @holders[from] != who or from < @hours_begun { return none }
  if not @can_use(who, to) { return none }

  var next = copy self
  next.holders.swap(from, to)
  if @rivals(who, to).any(loser => next.spare(loser) < 0) { return none }
  next
}

fn Model.now(self) -> Moment { hours.start_of(0) - 30m + 1h * @hours_begun }

fn state_like(model: Model) -> State {
  var db = State {}
  for tick in 0..10 {
    if tick != model.moonlit { db.dark_hours.put(tick, ()) }
  }

  for who, modeled in model.projects {
    ModelProject { from, to, total, is_on_hold } = modeled
    window = List.filled_by((to - from).abs() + 1, i => Hour(min(from, to) + i))
    db.projects.put("{who}", approved("ann", "{who}", total, window))
    if is_on_hold { change(edit db, "{who}", it => it.status = :on_hold) }
  }

  db
}

fn reserve_in_both(edit model: Model, edit db: State, who: Int, wanted: Set<Hour>) {
  expected = model.after_taking(who, wanted.map(hour => Int(hour)))
  taker = db.projects.get("{who}") else panic("all three are saved")
  expect (booking.book(edit db, "{who}", taker, wanted, model.now()) fails _) == (expected is none)
  if expected is some(next) { model = next }
}

// Returns the State after the move, or none if it's refused.
fn moved(db: State, who: Int, from: Hour, to: Hour, now: Moment) -> State? {
  mover = db.projects.get("{who}") else panic("all three are saved")
  var next = copy db
  booking.move(edit next, "{who}", mover, from, to, now) catch _ { return none }
  next
}

fn move_in_both(edit model: Model, edit db: State, who: Int, from: Hour, to: Hour) {
  (expected, outcome) = (model.after_moving(who, from, to), moved(db, who, from, to, model.now()))
  expect (outcome is none) == (expected is none)
  if expected is some(next) { model = next }
  if outcome is some(next) { db = copy next }
  for tick, holder in model.holders {
    expect db.reservations.get(tick)?.project_id == holder.map(it => "{it}")
  }
}

// Few moves are possible, so generated steps would seldom find those.
fn try_every_move(model: Model, db: State) {
  for from, holder in model.holders {
    who = holder else continue
    for to in 0..10 {
      var trial_model = copy model, trial_db = copy db
      move_in_both(edit trial_model, edit trial_db, who, from, to)
    }
  }
}

fn take_step(edit model: Model, edit db: State, step: Step) {
  match step {
    :reserve(who, tick) => reserve_in_both(edit model, edit db, who, Set.of([Hour(tick)]))
    :reserve_two(who, one, other) =>
      reserve_in_both(edit model, edit db, who, Set.of([Hour(one), Hour(other)]))
    :move(who, from, to) => move_in_both(edit model, edit db, who, from, to)
    :free(tick) => {
      model.holders[tick] = none
      booking.free(edit db, Set.of([Hour(tick)]))
    }
    :raise_total(who) => {
      model.projects[who].total = min(model.projects[who].total + 1, 5)
      change(edit db, "{who}", it => it.total = model.projects[who].total)
    }
    :toggle_hold(who) => {
      is_on_hold = not model.projects[who].is_on_hold
      model.projects[who].is_on_hold = is_on_hold
      change(edit db, "{who}", it => it.status = if is_on_hold { :on_hold } else { :approved })
    }
    :pass_hour => model.hours_begun += 1
  }
}

fn expect_same_view(model: Model, db: State, who: Int) {
  (now, saved) = (model.now(), db.projects.get("{who}") else panic("all three are saved"))
  contenders = demand.contenders(db, now)
  expect db.spare("{who}", saved, now) == model.spare(who)
  expect contenders.all(it => it.id != "{who}" or it.spare() == model.spare(who))

  for hour in db.dark_hours.all().keys() {
    shown = describe(db, now, contenders, Viewpoint { id: "{who}", window: saved.window }, hour)
    expect shown.rival_ids.sorted() == model.rivals(who, hour).map(other => "{other}")
    if model.need(who) > 0 and not model.projects[who].is_on_hold {
      expect (shown.prospect is :clear | :shared) == (model.after_taking(who, [hour]) is not none)
    }
  }

  // What's suggested can be reserved, and nothing more could be.
  suggested = suggestions.pick(contenders, "{who}").map(hour => Int(hour))
  expect model.after_taking(who, suggested) is not none
  for tick in 0..10 { expect model.after_taking(who, suggested + [tick]) is none }
}

test "the calendar, the suggestions and the booking agree with a plain model" (
  projects: [ModelProject; 3],
  moonlit: Tick,
  steps: List<Step>,
) {
  var model = Model { projects: projects.map(modeled => modeled), moonlit }
  var db = state_like(model)
  for step in steps {
    take_step(edit model, edit db, step)
    for who in 0..3 { expect_same_view(model, db, who) }
  }

  try_every_move(model, db)
}
