// The people and the poll that most scenes start from.
import calls { ExportCall, Seen }
import test_tabs { BrowserTab }
import time
import server/scenarios { TestClient, move_clock }
import ../share/launches { LaunchMinutes }
import ../share/readiness { Answer }
import ../share/spans { Span }
import ./model { Outcome }
import ./people { invited }
import ./polls { Board, Station }
import ./setup { Assignment }
import ./answers
import ./server_time
import ./decisions
import ./closing
import ./handovers
import ./poll_log

pub data Person { client: TestClient, id: Text }

pub fn person(name: Str, is_director: Bool = false) -> Person {
  (client, id) = invited(name, if is_director { :director } else { :crew })
  Person { client, id }
}

// Dee directs. Bo owns Batteries, Cy owns Cooling and Pointing, and Wen owns Weather.
pub data Team { dee: Person, bo: Person, cy: Person, wen: Person, poll_id: Text }

pub fn Team.new(launch_minutes: LaunchMinutes = 0) -> Team {
  (dee, bo, cy, wen) = (person("Dee", is_director: true), person("Bo"), person("Cy"), person("Wen"))
  systems = [
    Assignment { name: "Batteries", owner_id: bo.id },
    Assignment { name: "Cooling", owner_id: cy.id },
    Assignment { name: "Pointing", owner_id: cy.id },
    Assignment { name: "Weather", owner_id: wen.id },
  ]

  poll_id = dee.client.send(
    Server.setup.open(
      "Attempt 1",
      "Aim for the dawn lull.",
      systems,
      launch_minutes: launch_minutes,
    )
  )
  Team { dee, bo, cy, wen, poll_id }
}

// For a scene that has its own people and poll, and only needs the calls below. `viewer` reads the
// board for them.
pub fn Team.seen_by(viewer: Person, poll_id: Str) -> Team {
  Team { dee: viewer, bo: viewer, cy: viewer, wen: viewer, poll_id }
}

pub fn Team.board(self) -> Board { @dee.client.send(Server.polls.board(@poll_id)) }

// What each of the log's lines says, newest first.
pub fn Team.log(self) -> List<Text> {
  @dee.client.send(Server.poll_log.lines(@poll_id)).map(line => line.what)
}

pub fn Team.station(self, system: Str) -> Station {
  @board().stations.first_where(it => it.name == system) else panic("there's no such system")
}

// A scene starts just after 09:00 on this day.
pub fn at(clock: Str) -> Moment {
  time.parse("2027-03-01T{clock}:00Z") else panic("that's no time")
}

pub fn between(from: Str, until: Str) -> Answer { :yes(Span { from: at(from), until: at(until) }) }

// These make the calls that a page would, if it were up to date.
pub fn Team.yes(self, system: Str, from: Str, until: Str, note: Str = "") -> ExportCall<()> {
  @yes_for(system, Span { from: at(from), until: at(until) }, note)
}

pub fn Team.yes_for(self, system: Str, span: Span, note: Str = "") -> ExportCall<()> {
  seen = Seen.of(@station(system).revision)
  Server.answers.say_yes(@poll_id, system, seen, span.from, span.until, note)
}

pub fn Team.no(self, system: Str, note: Str = "") -> ExportCall<()> {
  Server.answers.say_no(@poll_id, system, note)
}

pub fn Team.undo(self, system: Str) -> ExportCall<()> {
  Server.answers.undo_no(@poll_id, system, Seen.of(@station(system).revision))
}

pub fn Team.hand_over(self, system: Str, to_id: Str) -> ExportCall<()> {
  Server.handovers.hand_over(@poll_id, system, Seen.of(@station(system).revision), to_id)
}

pub fn Team.go(self) -> ExportCall<()> {
  Server.decisions.record_go(@poll_id, Seen.of(@board().revision))
}

pub fn Team.set_length(self, minutes: LaunchMinutes) -> ExportCall<()> {
  Server.decisions.set_launch_length(@poll_id, Seen.of(@board().revision), minutes)
}

pub fn Team.close(self, outcome: Outcome, note: Str = "") -> ExportCall<()> {
  Server.closing.close(@poll_id, Seen.of(@board().revision), outcome, note)
}

pub fn Team.open_next(self) -> ExportCall<Text> {
  Server.setup.open("Attempt 2", "", [Assignment { name: "Weather", owner_id: @wen.id }])
}

// Returns why the call is refused, having checked that it saved and logged nothing.
pub fn Team.refusal(self, sender: Person, call: ExportCall<()>) -> Text {
  (stations, log) = (@board().stations, @log())
  sender.client.send(call) catch e {
    expect @board().stations == stations and @log() == log
    return e.message
  }

  panic("it was accepted")
}

// Has every owner say yes. The window is then 09:10 to 09:45, between Cooling and Batteries.
pub fn Team.say_yes(self, weather_note: Str = "") {
  @bo.client.send(@yes("Batteries", "09:00", "09:45"))
  @cy.client.send(@yes("Cooling", "09:10", "11:00"))
  @cy.client.send(@yes("Pointing", "09:05", "10:30"))
  @wen.client.send(@yes("Weather", "08:30", "10:00", weather_note))
}

pub fn Team.open_board(self, viewer: Person) -> BrowserTab {
  viewer.client.open_tab("/polls/{@poll_id}")
}

// Sets the clocks, without playing out the time between.
pub fn Team.skip_to(self, clock: Str) {
  move_clock(at(clock) - @dee.client.send(Server.server_time.now()))
}

// Returns a team for whom it's 09:20, and all are ready until 09:45.
pub fn ready_team(launch_minutes: LaunchMinutes = 0, weather_note: Str = "") -> Team {
  team = Team(launch_minutes: launch_minutes)
  team.say_yes(weather_note: weather_note)
  team.skip_to("09:20")
  team
}

pub const front = "Front due at ten"

// Returns a ready team, for whom a launch takes 20 minutes and Wen's yes has that note.
pub fn noted_team() -> Team { ready_team(launch_minutes: 20, weather_note: front) }
