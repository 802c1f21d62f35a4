// Names that could be blank, pass for another, or reorder the text around them.
import calls { ExportCall }
import test_tabs { BrowserTab, css }
import server/scenarios { StoredRow, anonymous, checkpoint, stored_rows, wait }
import ./account { mailed_code, signed_in }
import ./main { play }
import ./model { SystemName }
import ./setup { Assignment }
import ./state { UserName }
import ./team { Person, Team, ready_team }
import ./people
import ./reset

with scenarios, test_tabs

const has_blank = "A name can't have a blank Braille character (U+2800)."
const has_break = "A name can't have a line break."
const has_control = "A name can't have a tab or another control character."
const has_direction = "A name can't have a character that changes the direction of text."

fn everything_saved() -> List<List<StoredRow>> {
  ["names", "polls", "log"].map(it => stored_rows(it))
}

test "a person's name that could mislead is refused with its reason" {
  (name, reason) = each<(UserName, Str)>(
    ("Wen\u{2800}", has_blank),
    ("\u{202e}neW", has_direction),
    ("Wen\nB", has_break),
    ("Sam\tB", has_control),
  )
  play(() => {
    dee = Team().dee.client
    before = (everything_saved(), dee.send(Server.people.list()))
    expect dee.send(Server.people.invite(name, "other@example.com", :crew)) fails e
      and e.message == reason
    expect (everything_saved(), dee.send(Server.people.list())) == before
  })
}

test "so is a system's, whether it's added or is in a new poll" {
  (name, reason) = each<(SystemName, Str)>(
    ("\u{2800}", has_blank),
    ("Weather\u{2800}", has_blank),
    ("Sun\nshade", has_break),
  )
  play(() => {
    team = Team()
    (dee, system) = (team.dee.client, Assignment { name, owner_id: team.wen.id })
    var before = everything_saved()
    expect dee.send(Server.setup.add_system(team.poll_id, system)) fails e and e.message == reason
    expect everything_saved() == before

    dee.send(team.close(:scrubbed))
    before = everything_saved()
    systems = [Assignment { ..system, name: "Weather" }, system]
    expect dee.send(Server.setup.open("Attempt 2", "", systems)) fails e
      and e.message == reason
      and e.field == "systems[1].name"
    expect everything_saved() == before
  })
}

fn joined_as(name: UserName, mailbox: Str, is_director: Bool = false) -> Person {
  (admin, since) = (signed_in("admin"), checkpoint())
  admin.send(
    Server.people.invite(name, "{mailbox}@example.com", if is_director { :director } else { :crew })
  )
  anonymous().send(Server.reset.set_password(mailed_code(mailbox, since), "a-password"))
  teammate = admin.send(Server.setup.teammates()).first_where(it => it.name == name) else never
  Person { client: signed_in(mailbox), id: teammate.id }
}

test "a Hebrew name is welcome, and is drawn to the left of its yes's times" {
  play(() => {
    (team, dana) = (ready_team(launch_minutes: 20), joined_as("דנה", "dana"))
    team.wen.client.send(team.hand_over("Weather", dana.id))
    dana.client.send(team.yes("Weather", "08:30", "10:00"))
    tab = team.open_board(team.dee)
    expect tab.texts(css(".station:last-child .times")) == ["08:30 to 10:00"]
    name = tab.bounding_box(css(".station:last-child .owner"))
    times = tab.bounding_box(css(".station:last-child .times"))
    expect name.x + name.width < times.x and name.y < times.y + times.height
  })
}

// ## No name reorders the text around it

const hebrew_people: [UserName; 4] = ["דינה", "בועז", "דנה", "פרח"]
const hebrew_systems: [SystemName; 3] = ["סוללה", "קירור", "רוח"]

// A browser draws what's between U+2068 and U+2069 by itself, and the rest as if it weren't there.
fn outside_isolates(text: Str) -> Text {
  var outside = "", depth = 0
  for char in text.chars {
    if char == '\u{2068}' { depth += 1 }
    if depth == 0 { outside.push_char(char) }
    if char == '\u{2069}' { depth -= 1 }
  }

  outside
}

// Hebrew has to be alone on its line, or else isolated.
fn expect_in_order(lines: [Text]) {
  scrambled = lines.filter(line => {
    outside_isolates(line).chars.any(char => char is 'א'..='ת')
      and not line.chars.all(char => char is 'א'..='ת')
  })

  expect scrambled == []
}

// Each of these elements holds one run of text, with at most inline parts.
fn read_screens(tabs: [BrowserTab]) {
  wait(1s)
  for tab in tabs {
    expect_in_order(tab.texts(css("body :not(select, :has(> :not(span, small, strong, svg, a)))")))
  }
}

fn read_refusal<T: Owned>(sender: Person, call: ExportCall<T>) {
  _ = sender.client.send(call) catch e { return expect_in_order([e.message]) }
  panic("that should have been refused")
}

fn read_dialog(tab: BrowserTab, button: Str, close: Str = "Cancel") {
  tab.click(button)
  read_screens([tab])
  tab.click(close)
}

test "on every screen and in every refusal, a right-to-left name is kept apart from other text" {
  set_time_limit(2m)
  play(() => {
    dee = joined_as(hebrew_people[0], "dee", is_director: true)
    flo = joined_as(hebrew_people[3], "flo", is_director: true)
    (bo, wen) = (joined_as(hebrew_people[1], "bo"), joined_as(hebrew_people[2], "wen"))
    [battery, cooling, wind] = hebrew_systems else never
    id = dee.client.send(Server.setup.open("ניסיון", "", [
      Assignment { name: battery, owner_id: bo.id },
      Assignment { name: wind, owner_id: wen.id },
    ]))

    team = Team { dee, bo, cy: bo, wen, poll_id: id }
    (director, owner) = (team.open_board(dee), team.open_board(wen))
    tabs = [
      director,
      owner,
      team.open_board(bo),
      wen.client.open_tab("/"),
      dee.client.open_tab("/new-poll"),
    ]
    read_screens(tabs)
    read_dialog(director, "Hand over {wind}")
    read_dialog(team.open_board(flo), "Take over as director…")
    for call in [
      team.no(wind),
      team.go(),
      team.hand_over(wind, dee.id),
      team.hand_over(wind, wen.id),
      Server.setup.add_system(id, Assignment { name: wind, owner_id: bo.id }),
    ] {
      read_refusal(dee, call)
    }

    read_refusal(flo, team.go())
    read_refusal(flo, team.open_next())
    read_refusal(wen, team.undo(wind))

    // A clash, a window to come, one that's open, a go, and a yes that has run out.
    (stale_yes, stale_undo) = (team.yes(wind, "09:00", "10:00"), team.undo(wind))
    bo.client.send(team.yes(battery, "09:00", "09:30"))
    for from in ["09:40", "09:10", "09:00"] {
      wen.client.send(team.yes(wind, from, "10:00"))
      read_screens(tabs)
    }

    read_dialog(owner, "Change times for {wind}")
    dee.client.send(team.go())
    read_screens(tabs)
    team.skip_to("09:31")
    wait(6s)
    read_screens(tabs)

    // A no that's handed over, and a system that's moved from a silent owner.
    wen.client.send(team.no(wind, "משבים"))
    for call in [stale_yes, stale_undo] { read_refusal(wen, call) }
    read_refusal(dee, team.hand_over(wind, bo.id))
    wen.client.send(team.hand_over(wind, bo.id))
    dee.client.send(Server.setup.add_system(id, Assignment { name: cooling, owner_id: wen.id }))
    wait(2s)
    owner.set_network(:offline)
    dee.client.send(team.hand_over(cooling, bo.id))
    owner.click("No for {cooling}")
    owner.set_network(:ok)
    wait(10s)
    read_screens(tabs)

    // A disabling, and the closing.
    bo.client.send(team.yes(cooling, "09:00", "11:00"))
    office = dee.client.open_tab("/people")
    office.click("Change bo@example.com")
    read_dialog(office, "Disable", close: "Disable them")
    read_refusal(dee, team.hand_over(cooling, wen.id))
    read_screens(tabs + [office])
    dee.client.send(team.close(:scrubbed, "מחר"))
    read_screens(tabs)
  })
}
