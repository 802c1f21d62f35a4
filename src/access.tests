import calls { Seen }
import server/access_test { Customer }
import server/scenarios { Reply, TestClient, anonymous, as_user, checkpoint }
import server/two_worlds
import ./account { joined, mailed_code, signed_in }
import ./main { play }
import ./people { invited }
import ./setup { Assignment }
import ./team { Person, Team, at, ready_team }
import ./answers
import ./closing
import ./decisions
import ./handovers
import ./reset

// This fails if a user can see or change what's another's, or use what's only for staff. It finds
// each export by itself. What the whole team is meant to see is listed here.
test "each route keeps users apart" with scenarios {
  set_time_limit(5m)
  access_test.run(play, set_up_users, [
    :shared("/_calls/account/join"),
    :shared("/_calls/reset/*"),
    :shared("/_calls/poll_log/lines"),
    :shared("/_calls/polls/*"),
    :shared("/_calls/setup/teammates"),
    // A refusal names the owner, as the board does. Whose rows these change is still tested.
    :shared_reply("/_calls/answers/*"),
    :shared_reply("/_calls/handovers/hand_over"),
    // Anyone on the team can be given one.
    :shared_input("/_calls/handovers/hand_over", "owner_id"),
  ])
}

// The test above lets a `:shared` route send anything. This one plays a scene twice, changing only
// a secret, and fails if any route then sends an outsider something different.
test "only staff can tell what a member's email address is" with scenarios {
  set_time_limit(5m)
  two_worlds.run(play, worlds => {
    (admin, (bo, _)) = (signed_in("admin"), invited("bo"))
    _ = worlds.secretly_either(
      owner: admin,
      outsiders: [bo, anonymous()],
      () => admin.post_call(Server.people.invite("Ann", "ann@example.com", :crew)),
      () => admin.post_call(Server.people.invite("Ann", "amy@example.com", :crew)),
    )

    // The test can't make up this call's arguments by itself.
    expect bo.send(Server.answers.undo_no("1", "Weather", Seen.of(1))) fails _
  })
}

// The first test can't leave a poll open for each user, and so can't try this.
test "someone who has left can do nothing in the poll that they direct and answer in"
    with scenarios {
  play(() => {
    team = ready_team()
    (dee, id) = (team.dee.client, team.poll_id)
    dee.send(Server.setup.add_system(id, Assignment { name: "Range", owner_id: team.dee.id }))
    attempts = [
      team.yes("Range", "09:00", "23:00"),
      team.no("Range"),
      team.undo("Range"),
      team.hand_over("Range", team.bo.id),
      Server.handovers.take_over(id),
      Server.setup.add_system(id, Assignment { name: "Telemetry", owner_id: team.bo.id }),
      team.go(),
      team.set_length(20),
      team.close(:scrubbed),
    ]

    signed_in("admin").send(Server.people.set_disabled(team.dee.id, true))
    for call in attempts { expect dee.send(call) fails e and e.kind is :signed_out }
  })
}

// Ann joins at this address, and signs in.
fn admit_ann(admin: TestClient, mailbox: Str) -> Reply {
  (email, since) = (Text("{mailbox}@example.com"), checkpoint())
  admin.send(Server.people.invite("Ann", email, :director))
  anonymous().send(Server.reset.set_password(mailed_code(mailbox, since), "a-password"))
  anonymous().post_call(Server.account.sign_in(email, "a-password"))
}

// Boards, logs and refusals all name people, so here Ann is given every part that they name.
test "nor can crew tell it of someone who directs, answers and is disabled" with scenarios {
  set_time_limit(5m)
  two_worlds.run(
    play,
    worlds => {
      (admin, (bo, bo_id)) = (signed_in("admin"), invited("bo"))
      ann = as_user("ann").with_login(
        worlds.secretly_either(
          owner: admin,
          outsiders: [copy bo, anonymous()],
          () => admit_ann(admin, "ann"),
          () => admit_ann(admin, "amy"),
        )
      )

      ann_id = copy admin.send(Server.setup.teammates())[1].id
      id = ann.send(Server.setup.open("Attempt", "", [
        Assignment { name: "Weather", owner_id: ann_id },
        Assignment { name: "Cooling", owner_id: bo_id },
      ]))

      team = Team.seen_by(Person { client: bo, id: bo_id }, id)
      ann.send(team.yes("Weather", "09:00", "23:00"))
      bo.send(team.yes("Cooling", "09:00", "23:00"))
      ann.send(team.go())
      expect bo.send(team.hand_over("Weather", bo_id)) fails _
      admin.send(Server.people.set_disabled(ann_id, true))
      for call in [
        team.no("Weather"),
        team.undo("Weather"),
        team.yes("Weather", "09:00", "23:00"),
        team.hand_over("Weather", bo_id),
        team.hand_over("Cooling", ann_id),
      ] {
        expect bo.send(call) fails _
      }

      // Outsiders would replay Ann's own sign-in, with her password. So they try a wrong one
      // instead.
      expect anonymous().send(Server.account.sign_in("ann@example.com", "a-wrong-guess")) fails _
    },
    except: ["POST /_calls/account/sign_in"],
  )
}

// List what a visitor may use after `except`, so that a route that's added later is refused too.
const only_for_the_team = """
  /_calls/* except /_calls/account/join /_calls/account/sign_in /_calls/reset/*
  """

// The same for what a flight director may use.
const only_for_admins = """
  /_calls/people/* except /_calls/people/list /_calls/people/invite /_calls/people/withdraw
  /_calls/people/set_disabled
  """

// This is called for each of two users, on one server. If the test can't make an export work, it
// prints a line to add here, and a release waits for that.
fn set_up_users(name: Str) -> Customer {
  ((user, user_id), signed_out, admin) = (invited(name), joined("old-{name}"), signed_in("admin"))
  expect signed_out.post("/_calls/sign_out", "").status() == 204
  ((clerk, _), (leaver, leaver_id)) =
    (invited("clerk-{name}", :director), invited("left-{name}", :director))
  give_a_system(clerk, user, user_id, leaver_id)
  Customer {
    people: [user],
    staff: [copy admin, copy clerk],  // They may see every user's data.
    staff_only: [
      "/_calls/people/*", "/_calls/setup/open", "/_calls/decisions/*", "/_calls/closing/*",
      "/_calls/setup/add_system", "/_calls/handovers/take_over",
    ],
    refused: [(signed_out, only_for_the_team), (clerk, only_for_admins)],
    leavers: [(leaver, admin.new_call(Server.people.set_disabled(leaver_id, true)))],
  }
}

// The test learns from these calls how to make each export work. The poll is closed at the end, so
// that the next can be opened.
//
// These count their revisions, and don't use `Team`. If the set-up read the board, as that does,
// the test could no longer try `open` and `record_go` as someone else.
fn give_a_system(director: TestClient, owner: TestClient, owner_id: Str, relief_id: Str) {
  id = director.send(Server.setup.open("Attempt", "", [Assignment { name: "Weather", owner_id }]))
  owner.send(Server.answers.say_yes(id, "Weather", Seen.of(1), at("09:00"), at("23:00"), ""))
  director.send(Server.decisions.record_go(id, Seen.of(2)))
  owner.send(Server.answers.say_no(id, "Weather", ""))
  owner.send(Server.answers.undo_no(id, "Weather", Seen.of(4)))
  owner.send(Server.answers.say_no(id, "Weather", ""))
  owner.send(Server.handovers.hand_over(id, "Weather", Seen.of(6), relief_id))
  director.send(Server.decisions.set_launch_length(id, Seen.of(7), 20))
  director.send(Server.closing.close(id, Seen.of(8), :scrubbed, ""))
}
