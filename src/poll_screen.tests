// Where things are on a board. These measure it in a real browser.
import test_tabs { BoundingBox, BrowserTab, css, open_tab, open_blank_tab }
import server/scenarios { kill, move_clock, start, wait }
import ../share/wording
import ./account { sign_in_by_form }
import ./handovers
import ./main { play }
import ./model { Note, SystemName, Title }
import ./people
import ./setup { Assignment }
import ./team { Team, at, between, person, ready_team }

with scenarios, test_tabs

// This is above any bar that's along it.
fn foot_of_window(tab: BrowserTab, window_height: Int) -> F64 {
  nav = tab.bounding_box(css(".shell > header nav"))
  if nav.y > 100.0 { nav.y } else { F64(window_height) }
}

// Whether all of it shows without scrolling.
fn is_in_view(tab: BrowserTab, selector: Str, window_height: Int) -> Bool {
  box = tab.bounding_box(css(selector))
  box.y >= 0.0 and box.y + box.height <= foot_of_window(tab, window_height)
}

// Signs in on a device of their own. A touch screen has larger text and buttons.
fn open_window(name: Str, address: Str, width: Int, height: Int, is_touch: Bool) -> BrowserTab {
  tab = open_blank_tab(browser: "{name}'s device")
  if is_touch { tab.add_touch_screen() }
  tab.visit(address)
  if tab.is_visible("Password") { sign_in_by_form(tab, name, "a-password") }
  tab.resize(width, height)
  tab
}

// How many No buttons show whole, with no scrolling of the window or of the cards.
fn noes_in_view(tab: BrowserTab, window_height: Int) -> Int {
  frames = tab.bounding_boxes(css(".top, .top .cards"))
  foot =
    min(foot_of_window(tab, window_height), frames.map(it => it.y + it.height).min() else never)
  tab.bounding_boxes(css(".answer .no")).count(no => no.y >= 0.0 and no.y + no.height <= foot)
}

test "on a phone that's held either way, an owner sees the Hold, the headline and No" {
  set_time_limit(2m)
  (width, height) = each((667, 331), (667, 375), (740, 360), (360, 740))
  is_touch = each(false, true)
  play(() => {
    team = ready_team(launch_minutes: 20)
    cy = open_window("cy", "/polls/{team.poll_id}", width, height, is_touch)
    wen = open_window("wen", "/polls/{team.poll_id}", width, height, is_touch)
    places = [cy, wen].map(tab => tab.bounding_boxes(css(".answer .no")))
    team.dee.client.send(team.go())
    team.bo.client.send(team.no("Batteries"))
    wait(2s)
    expect height < width or noes_in_view(cy, height) == 2
    for i, tab in [cy, wen] {
      expect tab.is_visible("No from Batteries") and is_in_view(tab, ".verdict h2", height)
      expect is_in_view(tab, ".alarm", height) and noes_in_view(tab, height) >= 1
      expect tab.bounding_boxes(css(".answer .no")) == places[i]

      // This fails if anything is over them.
      for part in [".alarm", ".verdict h2", ".answer:first-child .no"] {
        box = tab.bounding_box(css(part))
        tab.point_at(css(part), box.width / 2.0, box.height - 2.0)
      }
    }
  })
}

test "a No button stays put through a go, a hold, a clash and a lost connection" {
  set_time_limit(2m)
  (width, height) = each((390, 800), (1280, 800))
  play(() => {
    team = ready_team()
    tab = team.open_board(team.wen)
    tab.resize(width, height)
    wait(1s)
    place = tab.bounding_box("No for Weather")
    expect place.height >= 44.0 and is_in_view(tab, ".answer .no", height)

    for headline in ["Go for launch", "No from Batteries", "No shared window", "cut off"] {
      match headline {
        "Go for launch" => team.dee.client.send(team.go())
        "No from Batteries" => team.bo.client.send(team.no("Batteries"))
        "No shared window" => team.bo.client.send(team.yes("Batteries", "11:30", "12:00"))
        else => tab.set_network(:offline)
      }

      wait(20s)
      expect if headline == "cut off" {
        tab.has_text(css("main"), "isn't live")
      } else {
        tab.is_visible(headline)
      }

      expect tab.bounding_box("No for Weather") == place
      expect is_in_view(tab, ".verdict h2", height)
      expect headline == "Go for launch" or is_in_view(tab, ".alarm", height)
    }
  })
}

test "nor does it move as its yes becomes too short, and is lengthened" {
  set_time_limit(2m)
  (width, height) = each((390, 800), (1280, 800))
  play(() => {
    team = ready_team(launch_minutes: 20)
    tab = team.open_board(team.wen)
    tab.resize(width, height)
    wait(1s)
    place = tab.bounding_box("No for Weather")
    team.dee.client.send(team.set_length(45))
    wait(2s)
    expect tab.has_text(css(".answer"), "10:06") and tab.bounding_box("No for Weather") == place
    team.bo.client.send(team.yes("Batteries", "09:00", "10:30"))
    team.wen.client.send(team.yes("Weather", "08:30", "10:15"))
    wait(2s)
    expect tab.is_visible("A go must be recorded before 09:30.")
    expect tab.bounding_box("No for Weather") == place
  })
}

test "nor does it move when the heading's words change, at midnight or with a new director" {
  play(() => {
    team = ready_team()
    tab = team.open_board(team.wen)
    tab.resize(390, 800)
    place = tab.bounding_box("No for Weather")
    person("Florentina", is_director: true).client.send(Server.handovers.take_over(team.poll_id))
    move_clock(15h)
    wait(6s)
    expect tab.is_visible("Directed by Florentina · opened Mar 1 09:00")
    expect tab.bounding_box("No for Weather") == place
  })
}

table Device  | width: Int | height: Int {
  sideways    | 667        | 331
  short_phone | 360        | 550
  small_phone | 360        | 740
  phone       | 390        | 800
  tablet      | 820        | 1000
  desk        | 1280       | 720
}

// Whether there's a gloved thumb's width between them, sideways.
fn are_apart(one: BoundingBox, other: BoundingBox) -> Bool {
  max(one.x - other.x - other.width, other.x - one.x - one.width) >= 40.0
}

test "after a restart, each card on another device offers Undo, clear of every No and moving none" {
  set_time_limit(2m)
  device = each(Device.all)
  play(() => {
    team = ready_team(launch_minutes: 20)
    first = team.open_board(team.cy)
    first.resize(device.width, device.height)
    places = first.bounding_boxes(css(".answer .no"))
    for system in ["Cooling", "Pointing"] { first.click("No for {system}") }
    kill()
    start([])

    team.skip_to("09:22")
    tab = open_tab("/polls/{team.poll_id}", browser: "other")
    sign_in_by_form(tab, "cy", "a-password")
    tab.resize(device.width, device.height)
    expect tab.texts(css(".undo span")) == ["09:10 to 11:00", "09:05 to 10:30"]
    expect tab.bounding_boxes(css(".answer .no")) == places
    expect tab.bounding_boxes(css(".undo")).all(undo => places.all(no => are_apart(undo, no)))

    // In a short window, he has to scroll his cards to reach it.
    undo = "Undo the no for Pointing, and put back 09:05 to 10:30"
    tab.hover(undo)
    scrolled = if device.height < 700 { tab.bounding_boxes(css(".answer .no")) } else { places }
    tab.click(undo)
    expect team.station("Pointing").answer == between("09:05", "10:30")
    expect tab.is_visible("No from Cooling") and tab.texts(css(".undo span")) == ["09:10 to 11:00"]
    expect tab.bounding_boxes(css(".answer .no")) == scrolled
  })
}

// Any window that's at least as large as one of README.md's two least sizes.
type Extra = Int where 0 <= it <= 60
type Window = of(Device) | wide(Extra, Extra) | tall(Extra, Extra)

fn Window.size(self) -> (Int, Int) {
  match self {
    :of(device) => (device.width, device.height)
    :wide(wider, taller) => (667 + 10 * wider, 331 + 7 * taller)
    :tall(wider, taller) => (360 + 7 * wider, 550 + 7 * taller)
  }
}

type Owned = Int where 1 <= it <= 5
type Turn = own_no | other_no | clash | nearly_out | run_out | cut_off | lost_no | too_short
type Turns = List<Turn> where it.size <= 4

// Dee directs, and so has the most above her cards. She owns `count` systems, and Bo one more.
fn wordy_team(count: Int) -> Team {
  (dee, bo) = (person("Dee", is_director: true), person("Bo"))
  systems = List.filled_by(count + 1, i => Assignment {
    name: SystemName.of("Telemetry and command link {i}") else never,
    owner_id: if i < count { dee.id } else { bo.id },
  })

  title = Title.of(
    "Flight 742 from the north pad at Long Duration Field, second attempt of the week"
  ) else never
  briefing = Note.of("Aim for the dawn lull.\n".repeat(13)) else never
  poll_id = dee.client.send(Server.setup.open(title, briefing, systems))
  Team { dee, bo, cy: bo, wen: bo, poll_id }
}

fn check_layout(window: Window, is_touch: Bool, count: Int, turns: [Turn]) {
  (width, height) = window.size()
  play(() => {
    team = wordy_team(count)
    names = team.board().stations.map(it => it.name)
    tab = open_window("dee", "/polls/{team.poll_id}", width, height, is_touch)
    home = open_window("dee", "/", width, height, is_touch)
    wait(1s)
    places = tab.bounding_boxes(css(".answer .no"))
    expect places.size == count and noes_in_view(tab, height) >= 1

    for i, name in names {
      owner = if i < count { team.dee } else { team.bo }
      owner.client.send(team.yes(name, "09:00", "10:00"))
    }

    team.dee.client.send(team.go())
    for turn in turns {
      match turn {
        :own_no => team.dee.client.send(team.no(names[0]))
        :other_no => team.bo.client.send(team.no(names[count], "Pack B is cold. ".repeat(18)))
        :clash => team.bo.client.send(team.yes(names[count], "20:00", "21:00"))
        :too_short => team.dee.client.send(team.set_length(720))
        :nearly_out => move_clock(51m)
        :run_out => move_clock(1h)
        :cut_off => tab.set_network(:offline)
        :lost_no => {
          tab.set_network(:offline)
          tab.click("No for {names[0]}")
        }
      }

      wait(if turn is :cut_off | :lost_no { 32s } else { 6s })
      expect tab.bounding_boxes(css(".answer .no")) == places
      expect is_in_view(tab, ".verdict h2", height)
      expect tab.count(css(".alarm")) == 0 or is_in_view(tab, ".alarm", height)
      expect is_in_view(home, ".headline", height)
      expect home.count(css(".poll .danger")) == 0 or is_in_view(home, ".poll .danger", height)
    }
  })
}

test "no turn of events moves any No button, or hides the headline or a hold" (
  window: Window,
  is_touch: Bool,
  count: Owned,
  turns: Turns,
) {
  set_time_limit(5m)
  check_layout(window, is_touch, count, turns)
}

test "nor when a headline has two or three long names, below a hold on a screen that's cut off" {
  set_time_limit(5m)
  check_layout(:of(each(Device.all)), each(false, true), each(1, 2), [
    :too_short, :cut_off, :run_out,
  ])
}

test "nor for someone who owns all but one of forty systems" {
  set_time_limit(5m)
  check_layout(:of(each(Device.all)), false, 39, [:too_short, :own_no, :other_no, :cut_off])
}

// Forty yeses of ten minutes each, end to end from 09:00. The last is Wen's, and the rest are Bo's.
fn staggered_team() -> Team {
  (dee, bo, wen) = (person("Dee", is_director: true), person("Bo"), person("Wen"))
  systems = List.filled_by(40, i => Assignment {
    name: SystemName.of("System {i + 1}") else never,
    owner_id: if i < 39 { bo.id } else { wen.id },
  })

  poll_id = dee.client.send(Server.setup.open("Attempt 1", "Aim for the dawn lull.", systems))
  team = Team { dee, bo, cy: bo, wen, poll_id }
  for i, system in systems {
    owner = if i < 39 { team.bo } else { team.wen }
    owner.client.send(team.yes(system.name, tens_after_nine(i), tens_after_nine(i + 1)))
  }

  team.skip_to("09:01")
  team
}

fn tens_after_nine(count: Int) -> Text { wording.hour_and_minute(at("09:00") + 10m * count) }

test "39 clashes take five lines and a control, which leaves the timeline on the screen" {
  set_time_limit(2m)
  play(() => {
    team = staggered_team()
    tab = team.open_board(team.dee)
    tab.resize(1280, 800)
    lines = List.filled_by(
      39,
      i => Text(
        "System {i + 1} (Bo) runs out at {tens_after_nine(i + 1)}, before System 40 (Wen) begins at 15:30."
      ),
    )

    expect tab.is_visible("No shared window") and tab.texts(css(".verdict li")) == lines[..5]
    expect is_in_view(tab, ".station:first-child", 800)
    tab.click("34 more yeses end too early")
    wait(6s)
    expect tab.texts(css(".verdict li")) == lines

    wen = team.open_board(team.wen)
    wen.click("Change times for System 40")
    expect wen.texts(css(".preview summary")) == ["34 more yeses end too early"]

    team.dee.client.send(Server.people.set_disabled(team.wen.id, true))
    wait(2s)
    expect tab.texts(css(".station:last-child :is(.standing, .bar)"))
      == ["Yes ended", "Yes ended when its owner was disabled"]
  })
}
