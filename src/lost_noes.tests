// What an owner is told of a no that hasn't been saved.
import test_tabs { BrowserTab, css, open_tab }
import server/scenarios { wait }
import ./account { sign_in_by_form }
import ./main { play }
import ./screens { cards, expect_hold }
import ./team { Team, ready_team }

with scenarios, test_tabs

const being_sent = "Your no is being sent. If this lasts, tell the director."
const not_confirmed = "Your no isn't confirmed. Press No again, or tell the director."
const said_no = "You said no. That stands until you answer again."

// Presses No while offline, and comes back online once the page has given up.
fn lose_no(tab: BrowserTab, system: Str) {
  tab.set_network(:offline)
  tab.click("No for {system}")
  wait(40s)
  tab.set_network(:ok)
  wait(10s)
}

test "a no that's lost is flagged on its card, until it's sent again" {
  play(() => {
    team = ready_team()
    team.dee.client.send(team.go())
    (tab, director) = (team.open_board(team.wen), team.open_board(team.dee))
    tab.set_network(:offline)
    tab.click("No for Weather")
    expect cards(tab) == [being_sent]
    wait(40s)
    expect cards(tab) == [not_confirmed]
    tab.set_network(:ok)
    wait(1m)
    expect cards(tab) == [not_confirmed] and director.is_visible("Go for launch")

    tab.click("No for Weather")
    wait(2s)
    expect cards(tab) == [said_no]
    expect tab.has_text(css(".alarm"), "Hold.") and director.has_text(css(".alarm"), "Hold.")
  })
}

test "the warning is on that system's card alone, and can be dismissed" {
  play(() => {
    team = ready_team()
    tab = team.open_board(team.cy)
    lose_no(tab, "Pointing")
    expect cards(tab) == ["You said yes for 09:10 to 11:00.", not_confirmed]
    tab.click("Dismiss the warning for Pointing")
    expect cards(tab)[1] == "You said yes for 09:05 to 10:30."
  })
}

test "a yes that the screen had missed before the press doesn't end the warning" {
  play(() => {
    team = ready_team()
    tab = team.open_board(team.wen)
    tab.set_network(:offline)
    wait(200ms)
    team.wen.client.send(team.yes("Weather", "09:00", "11:00"))
    wait(200ms)
    lose_no(tab, "Weather")
    expect cards(tab) == [not_confirmed]
  })
}

test "a press that repeats a no which another device has since lifted is saved too" {
  play(() => {
    team = Team()
    tab = team.open_board(team.wen)
    press_no(tab, :lost_replies)
    wait(50s)
    tab.set_network(:ok)
    team.wen.client.send(team.yes("Weather", "09:00", "12:00"))
    wait(10s)
    tab.click("No for Weather")
    wait(2s)
    expect team.station("Weather").answer is :no and cards(tab)[0].starts_with("You said no.")
  })
}

test "a reason stays in its field until it's saved" {
  play(() => {
    team = ready_team()
    tab = team.open_board(team.wen)
    tab.click("No for Weather")
    tab.set_network(:offline)
    send_reason(tab)
    wait(40s)
    expect cards(tab) == [not_confirmed] and tab.value("Reason for Weather") == "Gusts"
    tab.set_network(:ok)
    tab.click("Send the reason for Weather")
    expect team.station("Weather").note == "Gusts" and tab.value("Reason for Weather") == ""
  })
}

// The first word of each line that has been logged since everyone said yes, oldest first.
fn story(team: Team) -> List<Text> {
  team.log().reversed()[5..].map(line => Text(line.cut(' ').0))
}

test "a press while an undone no is still being sent saves another" {
  play(() => {
    team = ready_team(launch_minutes: 20)
    (phone, director) = (team.open_board(team.wen), team.open_board(team.dee))
    laptop = open_tab("/polls/{team.poll_id}", browser: "laptop")
    sign_in_by_form(laptop, "wen", "a-password")
    press_no(phone, :lost_replies)
    wait(3s)
    laptop.click(css(".undo"))
    wait(2s)
    team.dee.client.send(team.go())
    wait(1s)
    phone.set_network(:ok)
    expect cards(phone) == [being_sent]
    phone.click("No for Weather")
    wait(1m)
    expect story(team) == ["No.", "Undid", "Recorded", "No."]
    expect cards(phone) == [said_no]
    expect_hold([phone, laptop, director], "No from Weather")
  })
}

test "so does one press after an outage, once the same device has lifted the first no" {
  is_undone = each(true, false)
  play(() => {
    team = ready_team(launch_minutes: 20)
    (tab, director) = (team.open_board(team.wen), team.open_board(team.dee))
    press_no(tab, :lost_replies)
    wait(45s)
    tab.set_network(:ok)
    wait(10s)
    if is_undone { tab.click(css(".undo")) } else { say_yes(tab) }
    team.dee.client.send(team.go())
    wait(2s)
    tab.click("No for Weather")
    wait(2s)
    expect story(team) == ["No.", if is_undone { "Undid" } else { "Yes," }, "Recorded", "No."]
    expect cards(tab) == [said_no]
    expect_hold([tab, director], "No from Weather")
  })
}

test "a no that's saved is never flagged, even for a moment" {
  play(() => {
    team = ready_team()
    tab = team.open_board(team.wen)
    fault = each(Fault.nothing, Fault.late_request)
    always(
      () => cards(tab) != [not_confirmed],
      () => {
        press_no(tab, fault)
        wait(10s)
      },
    )

    expect cards(tab) == [said_no]
  })
}

test "the warning outlasts the card, if the system is moved or the poll is closed" {
  play(() => {
    team = Team()
    tab = team.open_board(team.wen)
    tab.set_network(:offline)
    tab.click("No for Weather")
    team.dee.client.send(each(team.hand_over("Weather", team.bo.id), team.close(:scrubbed)))
    tab.set_network(:ok)
    wait(40s)
    warning = "Your no for Weather isn't confirmed. Tell the director."
    expect cards(tab).is_empty() and tab.is_visible(warning)
    tab.click("Dismiss the warning for Weather")
    expect not tab.is_visible(warning)
  })
}

test "a device that can store nothing still sends a no, and flags one that's lost" {
  play(() => {
    team = ready_team()
    tab = team.open_board(team.wen)
    tab.set_storage_full(true)
    lose_no(tab, "Weather")
    expect cards(tab) == [not_confirmed]
    tab.click("No for Weather")
    expect team.station("Weather").answer is :no and cards(tab)[0].starts_with("You said no.")
  })
}

type Fault = nothing | offline | lost_requests | lost_replies | late_request

type Step =
  | press_no(Fault)
  | press_no_and_reload(Fault)
  | leave_and_return
  | yes_here
  | yes_elsewhere
  | no_elsewhere
  | reason_here
  | answer_by_someone_else
  | dismiss

type Steps = List<Step> where it.size <= 5

fn break_network(tab: BrowserTab, fault: Fault) {
  match fault {
    :nothing => {}
    :offline => tab.set_network(:offline)
    :lost_requests => tab.set_network(:lost_request(1_000))
    :lost_replies => tab.set_network(:lost_reply(1_000))
    :late_request => tab.set_network(:late_request(5s))
  }
}

fn press_no(tab: BrowserTab, fault: Fault) {
  break_network(tab, fault)
  tab.click("No for Weather")
}

fn say_yes(tab: BrowserTab) {
  tab.click(css(".choices button:first-child"))
  tab.click("For 4 h")
  tab.click("Send yes")
}

fn send_reason(tab: BrowserTab) {
  tab.type("Reason for Weather", "Gusts")
  tab.click("Send the reason for Weather")
}

test "whatever happens, a card warns of just the no that's neither saved, answered since nor dismissed" (
  steps: Steps,
) {
  set_time_limit(5m)
  play(() => {
    team = Team()
    tab = team.open_board(team.wen)
    var is_lost = false
    for step in steps {
      revision = team.station("Weather").revision
      match step {
        :press_no(fault) | :press_no_and_reload(fault) => {
          press_no(tab, fault)
          is_lost = true
          expect cards(tab) == [being_sent]
            or cards(tab) == [not_confirmed]
            or team.station("Weather").revision > revision
          if step is :press_no_and_reload(_) {
            tab.reload()
          } else if fault is not :nothing {
            wait(45s)
          }

          tab.set_network(:ok)
        }
        :leave_and_return => {
          tab.click("Polls")
          tab.click("Attempt 1")
        }
        :yes_here => say_yes(tab)
        :yes_elsewhere => team.wen.client.send(team.yes("Weather", "09:00", "12:00"))
        :no_elsewhere => team.wen.client.send(team.no("Weather"))
        :reason_here => if tab.is_visible("Reason for Weather") { send_reason(tab) }
        :answer_by_someone_else => team.bo.client.send(team.no("Batteries"))
        :dismiss => if is_lost {
          tab.click("Dismiss the warning for Weather")
          is_lost = false
        }
      }

      wait(if step is :press_no(_) | :press_no_and_reload(_) { 15s } else { 3s })
      if team.station("Weather").revision > revision { is_lost = false }
      expect (cards(tab) == [not_confirmed]) == is_lost and cards(tab) != [being_sent]
    }
  })
}

// ## Every press saves a no

type Control = no | reason | undo
type Seconds = Int where 1 <= it <= 70

// Wen uses a control during an outage, and says yes from elsewhere. `pause` after the network is
// back, she says no here, by her reason if she wants to and its form is still showing.
data Round { first: Control, fault: Fault, outage: Seconds, pause: Seconds?, is_by_reason: Bool }

type Rounds = List<Round> where 1 <= it.size <= 2

fn noes_logged(team: Team) -> Int { team.log().count(line => line.starts_with("No.")) }

fn check_presses(rounds: [Round]) {
  play(() => {
    team = ready_team()
    tab = team.open_board(team.wen)
    tab.click("No for Weather")
    wait(1s)
    for round in rounds {
      before = noes_logged(team)
      break_network(tab, round.fault)
      match round.first {
        :no => tab.click("No for Weather")
        :reason => send_reason(tab)
        :undo => tab.click(css(".undo"))
      }

      wait(1s * round.outage)
      team.wen.client.send(team.yes("Weather", "09:00", "12:00"))
      tab.set_network(:ok)
      wait(1s * (round.pause else 0))

      so_far = noes_logged(team)
      if round.is_by_reason and tab.is_visible("Reason for Weather") {
        send_reason(tab)
      } else {
        tab.click("No for Weather")
      }

      wait(30s)
      presses = if round.first is :undo { 1 } else { 2 }
      expect so_far < noes_logged(team) <= before + presses
      expect team.station("Weather").answer is :no and cards(tab)[0].starts_with("You said no.")
    }
  })
}

test "on a working connection each press saves one no, whatever became of earlier calls" (
  rounds: Rounds,
) {
  set_time_limit(5m)
  check_presses(rounds)
}

// The page retries a call for 30 seconds, and then tries to cancel it.
test "and at each stage of the page's giving up on one" {
  set_time_limit(5m)
  (first, outage) = (each(Control.all), each<Seconds>(3, 29, 33, 45))
  fault = each(Fault.offline, Fault.lost_replies)
  check_presses([Round { first, fault, outage, pause: none, is_by_reason: first is :reason }])
}
