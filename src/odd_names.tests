// Names that could be blank, pass for another, or reorder the text around them.
import calls { Seen }
import test_tabs { css }
import server/scenarios { StoredRow, anonymous, checkpoint, stored_rows }
import ./account { mailed_code, signed_in }
import ./main { play }
import ./model { SystemName }
import ./setup { Assignment }
import ./state { UserName }
import ./team { Person, Team, ready_team }
import ./handovers
import ./people
import ./reset

with scenarios, test_tabs

const has_blank = "A name can't have a blank Braille character (U+2800)."
const has_break = "A name can't have a line break."
const has_direction = "A name can't have a character that changes the direction of text."

fn everything_saved() -> List<List<StoredRow>> {
  ["names", "polls", "log"].map(it => stored_rows(it))
}

test "a person's name that could mislead is refused with its reason" {
  (name, reason) = each<(UserName, Str)>(
    ("Wen\u{2800}", has_blank),
    ("\u{202e}neW", has_direction),
    ("Wen\nB", has_break),
  )
  play(() => {
    dee = Team().dee.client
    before = (everything_saved(), dee.send(Server.people.list()))
    expect dee.send(Server.people.invite(name, "other@example.com", :crew)) fails e
      and e.message == reason
    expect (everything_saved(), dee.send(Server.people.list())) == before
  })
}

test "so is a system's, whether it's added or is in a new poll" {
  (name, reason) = each<(SystemName, Str)>(
    ("\u{2800}", has_blank),
    ("Weather\u{2800}", has_blank),
    ("Sun\nshade", has_break),
  )
  play(() => {
    team = Team()
    (dee, system) = (team.dee.client, Assignment { name, owner_id: team.wen.id })
    var before = everything_saved()
    expect dee.send(Server.setup.add_system(team.poll_id, system)) fails e and e.message == reason
    expect everything_saved() == before

    dee.send(team.close(:scrubbed))
    before = everything_saved()
    systems = [Assignment { ..system, name: "Weather" }, system]
    expect dee.send(Server.setup.open("Attempt 2", "", systems)) fails e
      and e.message == reason
      and e.field == "systems[1].name"
    expect everything_saved() == before
  })
}

fn joined_as(name: UserName, mailbox: Str, is_director: Bool = false) -> Person {
  (admin, since) = (signed_in("admin"), checkpoint())
  admin.send(
    Server.people.invite(name, "{mailbox}@example.com", if is_director { :director } else { :crew })
  )
  anonymous().send(Server.reset.set_password(mailed_code(mailbox, since), "a-password"))
  teammate = admin.send(Server.setup.teammates()).first_where(it => it.name == name) else never
  Person { client: signed_in(mailbox), id: teammate.id }
}

test "a Hebrew name is welcome, and is drawn to the left of its yes's times" {
  play(() => {
    (team, dana) = (ready_team(launch_minutes: 20), joined_as("דנה", "dana"))
    team.wen.client.send(Server.handovers.hand_over(team.poll_id, "Weather", Seen.of(5), dana.id))
    dana.client.send(team.yes("Weather", "08:30", "10:00"))
    tab = team.open_board(team.dee)
    expect tab.texts(css(".station:last-child .times")) == ["08:30 to 10:00"]
    name = tab.bounding_box(css(".station:last-child .owner"))
    times = tab.bounding_box(css(".station:last-child .times"))
    expect name.x + name.width < times.x and name.y < times.y + times.height
  })
}
