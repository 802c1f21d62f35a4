// Plays runs of actions on the real server, and on a plain model that's written from NOTES.md.
import calls { ExportCall, Seen }
import server/scenarios { kill, move_clock, start }
import ../share/go_ends { GoEnd }
import ../share/readiness { Answer }
import ../share/spans { Span }
import ./account { signed_in }
import ./main { play }
import ./team { Person, Team, at, between, person, ready_team }
import ./answers
import ./handovers
import ./people
import ./poll_log
import ./polls

with scenarios

// In the order of `people` below, and of the board.
type Name = dee | flo | bo | cy | wen
type Post = batteries | cooling | pointing | weather

// Picking among five people at random would mostly be refused, so an action names a part.
type Actor = owner | director | other(Name)

// Times are in steps of ten minutes from now.
type Start = Int where -1 <= it <= 1
type End = Int where 1 <= it <= 3

// A launch's length is in steps of five minutes, so that its end often ties with a yes's.
type Fives = Int where 0 <= it <= 6

type Action =
  | yes(Actor, Post, Start, End)
  | no(Actor, Post)
  | undo(Actor, Post)
  | hand_over(Actor, Post, to: Name)
  | go(Actor)
  | set_length(Actor, Fives)
  | take_over(Name)
  | disable_owner(Post)
  | enable_owner(Post)
  | pass_two_minutes
  | pass_ten_minutes
  | restart

type Actions = List<Action> where it.size <= 24

// `slip` is the yes that its no replaced, and when.
data Seat { owner: Name, answer: Answer, has_spoken: Bool = true, slip: (Span, Moment)? = none }

fn Seat.yes_to_undo(self, now: Moment) -> Span? {
  (span, no_at) = try @slip
  if now - no_at >= 5m or span.until <= now { none } else { span }
}

fn Seat.has_time_left(self, now: Moment) -> Bool { @answer is :yes(span) and span.until > now }

data Model {
  seats: List<Seat>,
  director: Name = :dee,
  disabled: Set<Name> = Set(),
  now: Moment = at("09:20"),
  length: Duration = 0s,
  go_at: Moment = at("09:20"),
  go_stands: Bool = false,
  go_end: GoEnd? = none,
  log_size: Int = 5,
  replaced: Map<(Name, Post), Name> = Map(),  // who replaced each owner, until they get it back
}

fn Model.is_ready(self) -> Bool {
  @seats.all(seat => seat.answer is :yes(span) and span.from <= @now < span.until)
}

fn Model.has_time_from(self, start: Moment) -> Bool {
  @seats.all(seat => seat.answer is :yes(span) and span.until - start > @length)
}

fn Model.end_go_unless_ready(edit self, end: GoEnd) {
  if @go_stands and not (@is_ready() and @has_time_from(@go_at)) {
    @go_stands = false
    @go_end = end
  }
}

fn Model.who(self, actor: Actor, post: Post = :weather) -> Name {
  match actor {
    :owner => @seats[Int(post)].owner
    :director => @director
    :other(name) => name
  }
}

// Returns whether the action is allowed.
fn Model.apply(edit self, action: Action) -> Bool {
  match action {
    :yes(actor, post, from, until) => {
      if until <= from { return false }
      @answer(actor, post, :yes(Span { from: @now + 10m * from, until: @now + 10m * until }))
    }
    :no(actor, post) => {
      seat = copy @seats[Int(post)]
      if not @answer(actor, post, :no) { return false }
      @seats[Int(post)].slip = if seat.answer is :yes(span) { (span, @now) } else { seat.slip }
      true
    }
    :undo(actor, post) => {
      span = @seats[Int(post)].yes_to_undo(@now) else return false
      @answer(actor, post, :yes(span))
    }
    :hand_over(actor, post, to) => {
      (name, seat) = (@who(actor, post), copy @seats[Int(post)])
      may = name == seat.owner or (name == @director and not seat.has_spoken and to != name)
      if not may or to == seat.owner or @disabled.has(name) or @disabled.has(to) { return false }
      if name != seat.owner { @replaced[(seat.owner, post)] = name }
      _ = @replaced.swap_remove((to, post))
      is_no = seat.answer is :no
      @seats[Int(post)] = Seat {
        owner: to,
        answer: if is_no { :no } else { :unanswered },
        has_spoken: is_no,
      }

      @log_size += 1
      true
    }
    :go(actor) => {
      if @who(actor) != @director or @go_stands or not @is_ready() { return false }
      if not @has_time_from(@now) { return false }
      @go_at = @now
      @go_stands = true
      @go_end = none
      @log_size += 1
      true
    }
    :set_length(actor, fives) => {
      if @who(actor) != @director { return false }
      if @length != 5m * fives { @log_size += 1 }
      @length = 5m * fives
      true
    }
    :take_over(name) => {
      if name is not :dee | :flo { return false }
      if name != @director { @log_size += 1 }
      @director = name
      true
    }
    :disable_owner(post) => {
      name = @who(:owner, post)
      if name is :dee | :flo { return false }
      @disabled.add(name)
      theirs = @seats.filter(seat => seat.owner == name)
      if theirs.any(seat => seat.has_time_left(@now) or seat.yes_to_undo(@now) is not none) {
        @log_size += 1
      }

      for edit seat in @seats {
        if seat.owner == name { seat.slip = none }
        if seat.owner == name and seat.has_time_left(@now) { seat.answer = :unanswered }
      }

      true
    }
    :enable_owner(post) => {
      name = @who(:owner, post)
      _ = @disabled.swap_remove(name)
      name is not :dee | :flo
    }
    :pass_two_minutes => @pass(2)
    :pass_ten_minutes => @pass(10)
    :restart => true
  }
}

fn Model.pass(edit self, minutes: Int) -> Bool {
  for _ in 0..minutes {
    @now += 1m
    @end_go_unless_ready(:ran_out(@now))
  }

  true
}

fn Model.answer(edit self, actor: Actor, post: Post, answer: Answer) -> Bool {
  owner = @who(actor, post)
  if owner != @seats[Int(post)].owner or @disabled.has(owner) { return false }
  @seats[Int(post)] = Seat { owner, answer }
  @log_size += 1
  true
}

// Takes the action on the server, and returns whether it was accepted.
fn perform(team: Team, edit people: List<Person>, model: Model, action: Action) -> Bool {
  id = team.poll_id
  stations = team.board().stations
  match action {
    :yes(actor, post, from, until) => {
      it = stations[Int(post)]
      is_accepted(
        people[Int(model.who(actor, post))],
        Server.answers.say_yes(
          id,
          it.name,
          Seen.of(it.revision),
          model.now + 10m * from,
          model.now + 10m * until,
          "",
        ),
      )
    }
    :no(actor, post) =>
      is_accepted(people[Int(model.who(actor, post))], team.no(stations[Int(post)].name))
    :undo(actor, post) =>
      is_accepted(people[Int(model.who(actor, post))], team.undo(stations[Int(post)].name))
    :hand_over(actor, post, to) => is_accepted(
      people[Int(model.who(actor, post))],
      team.hand_over(stations[Int(post)].name, people[Int(to)].id),
    )
    :go(actor) => is_accepted(people[Int(model.who(actor))], team.go())
    :set_length(actor, fives) =>
      is_accepted(people[Int(model.who(actor))], team.set_length(5 * fives))
    :take_over(name) => is_accepted(people[Int(name)], Server.handovers.take_over(id))
    :disable_owner(post) =>
      is_accepted(team.dee, Server.people.set_disabled(stations[Int(post)].owner_id, true))
    :enable_owner(post) => {
      name = model.who(:owner, post)
      is_enabled = is_accepted(team.dee, Server.people.set_disabled(people[Int(name)].id, false))
      if model.disabled.has(name) { people[Int(name)].client = signed_in(name.name) }
      is_enabled
    }
    :pass_two_minutes | :pass_ten_minutes => {
      move_clock(if action is :pass_two_minutes { 2m } else { 10m })
      true
    }
    :restart => {
      kill()
      start([])
      true
    }
  }
}

// A refusal has to be the mutation's own, and not a broken rule's.
fn is_accepted(sender: Person, call: ExportCall<()>) -> Bool {
  status = sender.client.post_call(call).status()
  expect status < 500
  status == 200
}

// The model's actions take no time, and the server's take a moment.
fn to_the_minute(end: GoEnd) -> GoEnd {
  if end is :withdrawn(some(at)) { :withdrawn(at.round_down(1m)) } else { end }
}

fn check_against_model(actions: [Action]) {
  play(() => {
    flo = person("Flo", is_director: true)
    team = ready_team()
    var people: List<Person> = [copy team.dee, flo, copy team.bo, copy team.cy, copy team.wen]
    var model = Model {
      seats: [
        Seat { owner: :bo, answer: between("09:00", "09:45") },
        Seat { owner: :cy, answer: between("09:10", "11:00") },
        Seat { owner: :cy, answer: between("09:05", "10:30") },
        Seat { owner: :wen, answer: between("08:30", "10:00") },
      ],
    }

    for action in actions {
      was_accepted = perform(team, edit people, model, action)
      expect was_accepted == model.apply(action)
      model.end_go_unless_ready(:withdrawn(model.now))

      board = team.board()
      expect board.stations.map(it => (it.owner_id, it.answer))
        == model.seats.map(seat => (people[Int(seat.owner)].id, seat.answer))
      expect 1m * board.launch_minutes == model.length
      expect board.director.lower_ascii() == model.director.name
      expect (board.go?.is_withdrawn == false and model.is_ready()) == model.go_stands
    }

    expect team.dee.client.send(Server.poll_log.lines(team.poll_id)).size == model.log_size
    for name in Name.all {
      if model.disabled.has(name) { continue }
      stations = people[Int(name)].client.send(Server.polls.board(team.poll_id)).stations
      expect stations.map(it => it.moved_by?.lower_ascii() else "")
        == Post.all.map(post => Text(model.replaced.get((name, post))?.name else ""))
    }

    people[Int(model.director)].client.send(team.close(:scrubbed))
    expect team.board().closing?.go_end.map(to_the_minute) == model.go_end
  })
}

test "the server agrees with a plain model, whoever does what" (
  actions: Actions,
  fives: Fives,
  has_go: Bool,
) {
  set_time_limit(5m)
  var first: List<Action> = [:set_length(:director, fives)]
  if has_go { first.push(:go(:director)) }
  check_against_model(first + actions)
}

// Random runs seldom come back to one system, so these keep to it, and start with a slip.
const around_a_slip: [Action; 11] = [
  :no(:owner, :weather),
  :undo(:owner, :weather),
  :undo(:director, :weather),
  :yes(:owner, :weather, 0, 1),
  :hand_over(:owner, :weather, :bo),
  :hand_over(:owner, :weather, :wen),
  :disable_owner(:weather),
  :enable_owner(:weather),
  :pass_two_minutes,
  :go(:director),
  :restart,
]

type Pick = Int where 0 <= it < 11
type Picks = List<Pick> where it.size <= 8

test "and on whatever comes between a no and its Undo" (picks: Picks) {
  set_time_limit(5m)
  var actions: List<Action> = [:go(:director), :no(:owner, :weather)]
  actions.extend(picks.map(i => around_a_slip[i]))
  actions.push(:undo(:owner, :weather))
  check_against_model(actions)
}

test "a director can't get a go by disabling an owner who isn't ready yet" {
  check_against_model([
    :yes(:owner, :cooling, 1, 3),
    :go(:director),
    :hand_over(:director, :cooling, :dee),
    :disable_owner(:cooling),
    :enable_owner(:cooling),
    :hand_over(:director, :cooling, :dee),
    :hand_over(:director, :cooling, :flo),
    :yes(:director, :cooling, 0, 3),
    :yes(:owner, :pointing, 0, 3),
    :go(:director),
  ])
}

test "nor by disabling one whose yes has run out, just then or earlier" {
  post = each(Post.batteries, Post.weather)
  check_against_model(
    List.filled(4, Action.pass_ten_minutes) + [
      :disable_owner(post),
      :hand_over(:director, post, :flo),
      :enable_owner(post),
      :go(:director),
    ]
  )
}
