// Which day a time is saved on, when an owner changes a yes.
import test_tabs { BrowserTab, css }
import time
import server/scenarios { move_clock, wait }
import ../share/spans { Span }
import ./main { play }
import ./screens { expect_hold }
import ./team { Team, at, between, ready_team }

with scenarios, test_tabs

const has_passed = "The end has passed, so this yes can't be saved. Check its time and its day."

// Gives Bo this yes, and opens his form for changing it.
fn change_times(team: Team, yes: Span, has_go: Bool = true) -> BrowserTab {
  team.bo.client.send(team.yes_for("Batteries", yes))
  if has_go { team.dee.client.send(team.go()) }
  tab = team.open_board(team.bo)
  tab.click("Change times for Batteries")
  tab
}

fn overnight() -> Span { Span { from: at("22:00") - 24h, until: at("12:00") } }

fn until_tomorrow() -> Span { Span { from: at("09:00"), until: at("06:00") + 24h } }

fn boards_of(team: Team) -> List<BrowserTab> {
  [team.open_board(team.dee), team.open_board(team.bo), team.open_board(team.wen)]
}

test "a start that's typed over yesterday's is today's, and withdraws the go" {
  play(() => {
    team = ready_team(launch_minutes: 20)
    tab = change_times(team, overnight())
    expect tab.value("Ready from, day") == "2027-02-28"
    tab.type("Ready from", "10:30")
    expect tab.value("Ready from, day") == "2027-03-01"
    expect tab.is_visible("This yes withdraws the go.")
    tab.click("Send yes")
    expect team.station("Batteries").answer == between("10:30", "12:00")
    expect_hold(boards_of(team), "No shared window")
  })
}

test "a form that's sent untouched keeps both its days" {
  yes = each(overnight(), until_tomorrow())
  play(() => {
    team = ready_team(launch_minutes: 20)
    change_times(team, yes).click("Send yes")
    expect team.station("Batteries").answer == :yes(yes) and team.log()[0].starts_with("Yes")
  })
}

test "a start that's typed over tomorrow's stays tomorrow's, unless a button sets it" {
  play(() => {
    team = ready_team(launch_minutes: 20)
    tab = change_times(
      team,
      Span { from: at("05:00") + 24h, until: at("11:00") + 24h },
      has_go: false,
    )
    tab.type("Ready from", "05:30")
    tab.click("Send yes")
    expect team.log()[0] == "Yes, Mar 2 05:30 to Mar 2 11:00."

    wait(1s)
    tab.click("Change times for Batteries")
    tab.type("Ready from", "06:00")
    tab.click("Now")
    tab.click("For 1 h")
    tab.click("Send yes")
    expect team.log()[0] == "Yes, 09:20 to 10:20."
  })
}

test "an end that's typed over tomorrow's is today's, and withdraws the go" {
  play(() => {
    team = ready_team(launch_minutes: 20)
    tab = change_times(team, until_tomorrow())
    tab.type("Good until", "09:30")
    tab.click("Send yes")
    expect team.station("Batteries").answer == between("09:00", "09:30")
    expect_hold(boards_of(team), "Window too short")
  })
}

test "a day that's picked is kept, and the go stands" {
  play(() => {
    team = ready_team(launch_minutes: 20)
    tab = change_times(team, until_tomorrow())
    tab.type("Good until", "09:30")
    tab.type("Good until, day", "2027-03-02")
    tab.click("Send yes")
    expect team.log()[0] == "Yes, 09:00 to Mar 2 09:30." and tab.is_visible("Go for launch")
  })
}

test "an end that has passed is previewed as that, and refused" {
  (from, until) = each(("09:00", "09:15"), ("08:00", "08:30"), ("09:00", "09:20"))
  play(() => {
    team = ready_team(launch_minutes: 20)
    tab = change_times(team, until_tomorrow())
    revision = team.board().revision
    tab.type("Ready from", from)
    tab.type("Good until", until)
    expect tab.texts(css(".preview p")) == [has_passed]
    tab.click("Send yes")
    expect tab.is_visible("That end time has already passed. Times are in UTC.")
    expect team.board().revision == revision
  })
}

// ## Any changes to any yes

type Hour = Int where 0 <= it <= 23
type HoursOff = Int where -40 <= it <= 40
type Hours = Int where 1 <= it <= 40
type DaysOff = Int where -1 <= it <= 2
type Side = start | end
type Step = retype(Side, Hour) | pick(Side, DaysOff)
type Steps = List<Step> where it.size <= 4

// What the owner has done to one end of the yes.
data Entry { hour: Hour, is_retyped: Bool = false, picked: time.Date? = none }

fn at_hour(day: time.Date, hour: Int) -> Moment { day.at(time.TimeOfDay.of(hour, 0, 0) else never) }

fn by_eight_hour_rule(hour: Int, near: Moment) -> Moment {
  tries = [near - 24h, near, near + 24h].map(it => at_hour(time.date(it), hour))
  tries.first_where(it => it >= near - 8h) else never
}

// A plain model of README.md's rule for Change times, in a form that was opened on `yes`. Of the
// day that it opened with and the 8-hour rule's, a retyped start takes the later and an end the
// earlier.
fn meant(yes: Span, now: Moment, start: Entry, end: Entry) -> (Moment, Moment) {
  from = if start.picked is some(day) {
    at_hour(day, start.hour)
  } else if start.is_retyped {
    max(at_hour(time.date(yes.from), start.hour), by_eight_hour_rule(start.hour, now))
  } else {
    yes.from
  }

  usual = by_eight_hour_rule(end.hour, max(from, now))
  until = if end.picked is some(day) {
    at_hour(day, end.hour)
  } else if end.is_retyped {
    min(at_hour(time.date(yes.until), end.hour), usual)
  } else if by_eight_hour_rule(end.hour, max(yes.from, now)) == yes.until {
    usual  // An end that needed no day of its own moves with the start.
  } else {
    yes.until
  }

  (from, until)
}

test "whatever is typed and picked, the form shows, previews and saves the days that were meant" (
  hours_later: Hour,
  begins_in: HoursOff,
  lasts: Hours,
  steps: Steps,
) {
  set_time_limit(5m)
  play(() => {
    team = ready_team()
    move_clock(1h * hours_later)
    (hour, now) = (at("09:00") + 1h * hours_later, at("09:20") + 1h * hours_later)
    yes = Span { from: hour + 1h * begins_in, until: hour + 1h * (max(begins_in, 0) + lasts) }
    tab = change_times(team, yes, has_go: false)
    var entries = [yes.from, yes.until].map(it => Entry { hour: time.time_of_day(it).hour })
    labels = ["Ready from", "Good until"]
    for step in steps {
      match step {
        :retype(side, typed) => {
          tab.type(labels[Int(side)], "{typed}:00")
          entries[Int(side)] = Entry { ..entries[Int(side)], hour: typed, is_retyped: true }
        }
        :pick(side, days) => {
          day = time.date(now + 24h * days)

          // A browser says nothing.
          if tab.value("{labels[Int(side)]}, day") == "{day}" { continue }
          tab.type("{labels[Int(side)]}, day", "{day}")
          entries[Int(side)].picked = day
        }
      }
    }

    (from, until) = meant(yes, now, entries[0], entries[1])
    is_allowed = from < until and now < until
    expect labels.map(it => tab.value("{it}, day")) == [from, until].map(it => "{time.date(it)}")
    expect tab.has_text(css(".preview"), "The board will say") == is_allowed
    expect tab.is_visible(has_passed) == (from < until <= now)
    tab.click("Send yes")
    expect team.station("Batteries").answer
      == :yes(if is_allowed { Span { from, until } } else { yes })
  })
}
