import test_tabs { css, open_blank_tab }
import server/scenarios { anonymous, power_loss, start, wait }
import ./account { sign_in_by_form, signed_in }
import ./main { play }
import ./screens { cards }
import ./team { Team, at, between, ready_team }
import ./people

with scenarios

test "an owner's latest answer replaces their last, and survives a power cut" {
  play(() => {
    team = Team()
    team.cy.client.send(team.yes("Cooling", "09:30", "11:00"))
    team.cy.client.send(team.yes("Pointing", "09:00", "10:00"))
    team.cy.client.send(team.no("Cooling", "The dewar is icing up"))
    power_loss()
    start([])
    expect team.board().stations.map(it => it.answer)
      == [Answer.unanswered, Answer.no, between("09:00", "10:00"), Answer.unanswered]
    expect team.station("Cooling").note == "The dewar is icing up"
  })
}

test "nobody but its owner answers for a system, not even the director or an admin" {
  play(() => {
    team = Team()
    for call in [team.yes("Weather", "09:00", "10:00"), team.no("Weather")] {
      for client in [copy team.bo.client, copy team.dee.client, signed_in("admin")] {
        expect client.send(call) fails e and e.message == "Only Wen can answer for Weather."
      }

      expect anonymous().send(call) fails e and e.kind is :signed_out
    }

    expect team.wen.client.send(team.no("Wind")) fails e and e.kind is :not_found
    expect team.station("Weather").answer is :unanswered
  })
}

test "a yes that was held up can't undo a later no, but a no that was held up counts" {
  play(() => {
    team = Team()
    (late_yes, late_no) = (team.yes("Weather", "09:00", "10:00"), team.no("Weather"))
    team.wen.client.send(team.no("Weather"))
    expect team.wen.client.send(late_yes) fails e and e.message.contains("the yes wasn't saved")
    expect team.station("Weather").answer is :no

    team.wen.client.send(team.yes("Weather", "09:00", "10:00"))
    team.wen.client.send(late_no)
    expect team.station("Weather").answer is :no
  })
}

test "another system's answer doesn't get in the way of a yes" {
  play(() => {
    team = Team()
    weather = team.yes("Weather", "09:00", "10:00")
    team.bo.client.send(team.no("Batteries"))
    team.wen.client.send(weather)
  })
}

test "a disabled owner's yeses are struck from open polls, but their no stands" {
  play(() => {
    team = ready_team()
    team.dee.client.send(team.go())
    team.dee.client.send(Server.people.set_disabled(team.cy.id, true))
    expect team.board().stations.map(it => it.answer is :unanswered) == [false, true, true, false]
    expect team.board().go?.is_withdrawn == true

    team.wen.client.send(team.no("Weather"))
    team.dee.client.send(Server.people.set_disabled(team.wen.id, true))
    expect team.station("Weather").answer is :no

    team.dee.client.send(team.close(:scrubbed))
    team.dee.client.send(Server.people.set_disabled(team.bo.id, true))
    expect team.station("Batteries").answer is :yes(_)
  })
}

test "a yes needs times that make sense" {
  now = at("09:00")
  expect checked_span(at("08:00"), at("09:01"), now).until == at("09:01")
  expect checked_span(now, now + 720h, now).length() == 720h
  expect checked_span(at("10:00"), each(at("10:00"), at("09:30")), now) fails e
    and e.message.contains("end after it begins")
  expect checked_span(at("08:00"), each(now, at("08:30")), now) fails e
    and e.message.contains("already passed")
  expect checked_span(now, now + 720h + 1m, now) fails e and e.message.contains("Check the dates")
  expect checked_span(now - 721h, now + 1h, now) fails e and e.message.contains("Check the dates")
  expect checked_span(now, now + 90s, now) fails e and e.message.contains("whole minutes")
}

test "it's too late for Undo at exactly five minutes, or just as the yes ends" {
  (no_at, end) = each((at("09:20") + 400ms, at("09:25") + 400ms), (at("09:43"), at("09:45")))
  replaced = ReplacedYes { span: Span { from: at("09:00"), until: at("09:45") }, note: "", no_at }
  reply = Reply { answer: :no, note: "", author_id: "bo", at: no_at + 1m }
  system = System { owner_id: "bo", reply, replaced }
  expect yes_to_put_back("Batteries", system, end - 1ms) == replaced
  expect yes_to_put_back("Batteries", system, end) fails _
}

// ## Through the page

test "an owner says yes in UTC, having seen how it fits and what that is in their own zone"
    with test_tabs {
  play(() => {
    team = Team()
    team.bo.client.send(team.yes("Batteries", "09:00", "09:45"))
    tab = open_blank_tab()
    tab.set_time_zone("Asia/Tokyo")
    tab.visit("/polls/{team.poll_id}")
    sign_in_by_form(tab, "wen", "a-password")
    expect cards(tab) == ["Dee is asking whether you're ready."]
    tab.click("Yes for Weather")
    tab.click("In 1 h")
    tab.click("For 2 h")
    expect tab.texts(css(".preview p"))[..2] == [
      "Your yes is for 10:00 to 12:00 UTC (2 h), starting in 59 min. Where you are, that's 7:00 PM to 9:00 PM.",
      "The board will say: No shared window",
    ]

    tab.type("Ready from", "930")
    tab.type("Note (optional)", "Until the sea breeze")
    tab.click("Send yes")
    expect team.station("Weather").answer == between("09:30", "12:00")
    expect team.station("Weather").note == "Until the sea breeze"
    expect cards(tab) == ["You said yes for 09:30 to 12:00."]
  })
}

test "a yes can run past midnight, or to a day that's chosen" with test_tabs {
  play(() => {
    team = Team()
    team.skip_to("23:30")
    tab = team.open_board(team.bo)
    tab.click("Yes for Batteries")
    tab.type("Good until", "01:15")
    tab.click("Send yes")
    expect tab.is_visible("You said yes for 23:30 to Mar 2 01:15.")

    wait(1s)
    tab.click("Change times for Batteries")
    tab.type("Good until, day", "2027-03-04")
    tab.click("Send yes")
    expect tab.is_visible("You said yes for 23:30 to Mar 4 01:15.")
  })
}

test "a yes with no end, or one that has passed, is explained and not saved" with test_tabs {
  play(() => {
    team = Team()
    tab = team.open_board(team.bo)
    tab.click("Yes for Batteries")
    tab.click("Send yes")
    expect tab.is_visible("Enter when that stops being true, such as 11:00.")
    tab.type("Ready from", "08:00")
    tab.type("Good until", "08:45")
    tab.click("Send yes")
    expect tab.is_visible("That end time has already passed. Times are in UTC.")
    expect tab.value("Good until") == "08:45" and team.station("Batteries").answer is :unanswered
  })
}

test "a no takes one press, is saved once if its reply is lost, and gets its reason after"
    with test_tabs {
  play(() => {
    team = Team()
    tab = team.open_board(team.cy)
    expect tab.texts(css(".answer h2")) == ["Cooling is yours", "Pointing is yours"]
    tab.set_network(:lost_reply(1))
    tab.click("No for Pointing")
    wait(10s)
    expect team.station("Pointing").answer is :no and team.board().revision == 2

    tab.type("Reason for Pointing", "Star camera is fogged")
    tab.click("Send the reason for Pointing")
    expect tab.is_visible("Pointing (Cy) says no: “Star camera is fogged”")
  })
}

test "a yes that's being typed is stopped once by a no from the owner's other device"
    with test_tabs {
  play(() => {
    team = Team()
    tab = team.open_board(team.wen)
    tab.click("Yes for Weather")
    tab.click("For 1 h")
    team.wen.client.send(team.no("Weather"))
    wait(2s)
    tab.click("Send yes")
    expect team.station("Weather").answer is :no and tab.has_text(css("body"), "changed")
    wait(1s)
    tab.click("Send yes")
    expect team.station("Weather").answer == between("09:00", "10:00")
  })
}

test "an owner is warned before their yes runs out, and told when it has" with test_tabs {
  play(() => {
    team = Team()
    team.say_yes()
    team.skip_to("09:40")
    tab = team.open_board(team.bo)
    wait(500ms)
    expect cards(tab) == ["Your yes runs out in 4 min 59 s."]
    team.skip_to("09:45")
    wait(6s)
    expect cards(tab) == ["Your yes ran out at 09:45. Answer again."]
  })
}

test "a long-standing yes keeps its day while its form is open" with test_tabs {
  play(() => {
    team = Team()
    team.bo.client.send(team.yes("Batteries", "01:01", "10:00"))
    tab = team.open_board(team.bo)
    tab.click("Change times for Batteries")
    wait(2m)
    tab.click("Send yes")
    expect team.station("Batteries").answer == between("01:01", "10:00")
      and team.board().revision == 3
  })
}

test "a screen that still shows an old no can send a new one" with test_tabs {
  play(() => {
    team = ready_team()
    team.wen.client.send(team.no("Weather"))
    laptop = team.open_board(team.wen)
    laptop.set_network(:offline)
    team.wen.client.send(team.yes("Weather", "09:00", "10:00"))
    laptop.click("No for Weather")
    laptop.set_network(:ok)
    wait(10s)
    expect team.station("Weather").answer is :no
  })
}

test "one press saves a no, whatever the card shows, and keeps only the owner's own reason"
    with test_tabs {
  play(() => {
    team = Team()
    wen = team.wen.client
    var owner = copy team.wen, reason = ""
    match each("unanswered", "not yet", "ready", "ran out", "no", "another's no") {
      "not yet" => wen.send(team.yes("Weather", "10:00", "11:00", "Until dusk"))
      "ready" => wen.send(team.yes("Weather", "09:00", "11:00", "Until dusk"))
      "ran out" => wen.send(team.yes("Weather", "09:00", "09:10", "Until dusk"))
      "no" => {
        reason = "Gusts"
        wen.send(team.no("Weather", reason))
      }
      "another's no" => {
        owner = team.bo
        wen.send(team.no("Weather", "Gusts"))
        wen.send(team.hand_over("Weather", owner.id))
      }
      else => {}
    }

    team.skip_to("09:20")
    team.open_board(owner).click("No for Weather")
    saved = team.station("Weather")
    expect saved.answer is :no and saved.note == reason and saved.left_by is none
  })
}
