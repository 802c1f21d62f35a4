import test_tabs { open_tab }
import server/scenarios { TestClient, anonymous, checkpoint, kill, start }
import ./account { mailed_code, signed_in }
import ./main { play }
import ./people
import ./reset
import ./roles { Role }
import ./team { ready_team }

// Returns someone whom the admin has invited, and their account's id.
pub fn invited(name: Str, role: Role = :crew) -> (TestClient, Text) {
  (admin, since) = (signed_in("admin"), checkpoint())
  admin.send(Server.people.invite(name, "{name.lower_ascii()}@example.com", role))
  anonymous().send(Server.reset.set_password(mailed_code(name, since), "a-password"))
  (signed_in(name), id_of(admin, name))
}

// Returns the id of someone who has been invited, and hasn't accepted.
pub fn invitee(name: Str) -> Text {
  admin = signed_in("admin")
  admin.send(Server.people.invite(name, "{name.lower_ascii()}@example.com", :crew))
  id_of(admin, name)
}

fn id_of(staff: TestClient, name: Str) -> Text {
  everyone = staff.send(Server.people.list())
  copy (everyone.first_where(it => it.email == "{name.lower_ascii()}@example.com")
    else panic("not listed")).id
}

test "an admin invites someone as a director, demotes them, and disables them"
    with scenarios, test_tabs {
  play(() => {
    (office, since) = (signed_in("admin").open_tab("/"), checkpoint())
    office.click("Team")
    office.type("Their name", "ann")
    office.type("Their email", "ann@example.com")
    office.type("Their role", "director")
    office.click("Invite")
    anonymous().send(Server.reset.set_password(mailed_code("ann", since), "a-password"))

    ann = signed_in("ann")
    expect ann.send(Server.people.list()).size == 2
    office.click("Change ann@example.com")
    office.click("Make crew")
    expect ann.send(Server.people.list()) fails e and e.kind is :forbidden
    office.click("Change ann@example.com")
    office.click("Disable")
    office.click("Disable them")
    expect ann.send(Server.people.list()) fails e and e.kind is :signed_out
  })
}

test "a director can't give a role, or change their equals or an admin" with scenarios {
  play(() => {
    ((ann, _), _) = (invited("ann", :director), invited("bo", :director))
    inviting = Server.people.invite("cy", "cy@example.com", :director)
    expect ann.send(inviting) fails e and e.kind is :forbidden
    for person in ann.send(Server.people.list()) {
      expect ann.send(Server.people.set_disabled(person.id, true)) fails e and e.kind is :forbidden
    }
  })
}

test "an admin can disable another, even the first, but not themselves" with scenarios {
  play(() => {
    ((ann, ann_id), first) = (invited("ann", :admin), signed_in("admin"))
    ann.send(Server.people.set_disabled(id_of(ann, "admin"), true))
    expect first.send(Server.people.list()) fails e and e.kind is :signed_out
    expect ann.send(Server.people.set_disabled(ann_id, true)) fails e and e.kind is :forbidden
  })
}

test "two people can't have the same name, but one can be invited again" with scenarios {
  play(() => {
    admin = signed_in("admin")
    for _ in 0..2 {
      admin.send(Server.people.invite("Sam", "sam@example.com", :crew))
    }

    expect admin.send(Server.people.invite("sam", "other@example.com", :crew)) fails e
      and e.message.contains("has that name")
    expect admin.send(Server.people.list()).size == 2
  })
}

test "withdrawing an invitation frees a name that no poll has" with scenarios {
  play(() => {
    dee = ready_team(launch_minutes: 20).dee.client
    dee.send(Server.people.withdraw(invitee("Sam")))
    dee.send(Server.people.invite("Sam", "other@example.com", :crew))
    sams = dee.send(Server.people.list()).filter(it => it.name == "Sam")
    expect sams.map(it => it.email) == ["other@example.com"]
  })
}

test "an admin who's added at a later start doesn't take someone's name" with scenarios {
  play(() => {
    for name in ["second", "third"] {
      kill()
      start(["ADMIN_EMAIL={name}@example.com"])
    }

    expect signed_in("third").send(Server.people.list()).map(it => it.name)
      == ["Admin", "Admin 2", "Admin 3"]
  })
}

test "no admin is added with a misleading name, and the log says why" with scenarios {
  play(() => {
    kill()
    since = checkpoint()
    start(["ADMIN_EMAIL=second@example.com", "ADMIN_NAME=Admin\u{2800}"])
    expect since.was_logged("ADMIN_NAME")
    expect signed_in("admin").send(Server.people.list()).map(it => it.name) == ["Admin"]
  })
}

test "two people's names can't differ only in what a screen doesn't show" with scenarios {
  play(() => {
    admin = signed_in("admin")
    admin.send(Server.people.invite("Wen Li", "wen@example.com", :crew))
    for name in ["Wen  Li", "Wen Li\u{200b}", "W\u{ad}en\u{a0}Li"] {
      inviting = Server.people.invite(UserName.of(name) else never, "other@example.com", :crew)
      expect admin.send(inviting) fails e and e.message.contains("has that name")
    }

    expect admin.send(Server.people.invite("\u{ad}", "other@example.com", :crew)) fails e
      and e.message == "Enter their name."
  })
}
