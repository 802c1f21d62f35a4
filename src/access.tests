import calls { Seen }
import server/access_test { Customer }
import server/scenarios { TestClient, anonymous }
import server/two_worlds
import ./account { joined, signed_in }
import ./main { play }
import ./people { invited }
import ./setup { Assignment }
import ./team { at }
import ./answers
import ./decisions

// This fails if a user can see or change what's another's, or use what's only for staff. It finds
// each export by itself. What the whole team is meant to see is listed here.
test "each route keeps users apart" with scenarios {
  set_time_limit(5m)
  access_test.run(play, set_up_users, [
    :shared("/_calls/account/join"),
    :shared("/_calls/reset/*"),
    :shared("/_calls/poll_log/lines"),
    :shared("/_calls/polls/*"),
    :shared("/_calls/setup/teammates"),
    // A refusal names the owner, as the board does. Whose rows these change is still tested.
    :shared_reply("/_calls/answers/*"),
    :shared_reply("/_calls/handovers/hand_over"),
    // Anyone on the team can be given one.
    :shared_input("/_calls/handovers/hand_over", "owner_id"),
  ])
}

// The test above lets a `:shared` route send anything. This one plays a scene twice, changing only
// a secret, and fails if any route then sends an outsider something different.
test "only staff can tell what a member's email address is" with scenarios {
  set_time_limit(5m)
  two_worlds.run(play, worlds => {
    (admin, (bo, _)) = (signed_in("admin"), invited("bo"))
    _ = worlds.secretly_either(
      owner: admin,
      outsiders: [bo, anonymous()],
      () => admin.post_call(Server.people.invite("Ann", "ann@example.com", :crew)),
      () => admin.post_call(Server.people.invite("Ann", "amy@example.com", :crew)),
    )
  })
}

const only_for_the_team = """
  /_calls/account/my_name /_calls/polls/* /_calls/poll_log/* /_calls/setup/* /_calls/answers/*
  /_calls/handovers/* /_calls/decisions/* /_calls/closing/* /_calls/server_time/*
  """

// List what a lower role may use after `except`, so that a route that's added later is refused too.
const only_for_admins = """
  /_calls/people/* except /_calls/people/list /_calls/people/invite /_calls/people/withdraw
  /_calls/people/set_disabled
  """

// This is called for each of two users, on one server. If the test can't make an export work, it
// prints a line to add here, and a release waits for that.
fn set_up_users(name: Str) -> Customer {
  ((user, user_id), signed_out, admin) = (invited(name), joined("old-{name}"), signed_in("admin"))
  expect signed_out.post("/_calls/sign_out", "").status() == 204
  ((clerk, _), (leaver, leaver_id)) =
    (invited("clerk-{name}", :director), invited("left-{name}", :director))
  give_a_system(clerk, user, user_id)
  give_a_system(clerk, leaver, leaver_id)
  Customer {
    people: [user],
    staff: [copy admin, copy clerk],  // They may see every user's data.
    staff_only: [
      "/_calls/people/*", "/_calls/setup/open", "/_calls/decisions/*", "/_calls/closing/*",
      "/_calls/setup/add_system", "/_calls/handovers/take_over",
    ],
    refused: [(signed_out, only_for_the_team), (clerk, only_for_admins)],
    leavers: [(leaver, admin.new_call(Server.people.set_disabled(leaver_id, true)))],
  }
}

// The test learns from these calls how to make each export work.
fn give_a_system(director: TestClient, owner: TestClient, owner_id: Str) {
  id = director.send(Server.setup.open("Attempt", "", [Assignment { name: "Weather", owner_id }]))
  owner.send(Server.answers.say_yes(id, "Weather", Seen.of(1), at("09:00"), at("23:00"), ""))
  director.send(Server.decisions.record_go(id, Seen.of(2)))
  owner.send(Server.answers.say_no(id, "Weather", ""))
}
