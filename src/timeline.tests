// What a board's timeline draws. These measure it in a real browser.
import test_tabs { BrowserTab, css }
import server/scenarios { wait }
import ./main { play }
import ./screens { last_go }
import ./team { Team, ready_team }

with scenarios, test_tabs

// Reads each match against the ruler, as a person would. It returns the minutes after 09:00 at
// which it starts and ends. It goes by the ticks at 10:00 and at `tick` minutes after 09:00.
fn read_off(tab: BrowserTab, selector: Str, tick: Int = 0) -> List<(Int, Int)> {
  ten = middle_of_tick(tab, "10:00")
  minute = (ten - middle_of_tick(tab, "09:{tick.zero_pad(2)}")) / F64(60 - tick)
  nine = ten - minute * 60.0
  tab.bounding_boxes(css(selector)).map(box => {
    (nearest((box.x - nine) / minute), nearest((box.x + box.width - nine) / minute))
  })
}

fn middle_of_tick(tab: BrowserTab, label: Str) -> F64 {
  box = tab.bounding_box(css(".tick", text: label))
  box.x + box.width / 2.0
}

fn nearest(minutes: F64) -> Int {
  minutes.round().to_int() else panic("the ruler has no length")
}

test "each span is drawn at its times, with the window across them" {
  play(() => {
    team = Team()
    team.say_yes()
    team.skip_to("09:03")
    tab = team.open_board(team.bo)
    wait(1s)

    // The axis starts at 08:45, so that's where the weather's span is cut off.
    expect read_off(tab, ".station .bar") == [(0, 45), (10, 120), (5, 90), (-15, 60)]
    expect read_off(tab, ".band, .shared .bar") == [(10, 45), (10, 45)]
    expect read_off(tab, ".past") == [(-15, 3)]
    expect tab.texts(css(".standing")) == ["Ready", "Not yet", "Not yet", "Ready"]
    expect tab.texts(css(".who p")) == [
      "Bo · 09:00 to 09:45",
      "Cy · 09:10 to 11:00",
      "Cy · 09:05 to 10:30",
      "Wen · 08:30 to 10:00",
      "09:10 to 09:45 · 35 min",
      "Record a go before 09:45",
    ]

    tab.click("8 h")
    expect read_off(tab, ".station .bar") == [(0, 45), (10, 120), (5, 90), (-30, 60)]
    tab.resize(360, 740)
    expect not tab.overflows_horizontally(css("html"))
  })
}

test "a gap is drawn from the first end to the last start, and the clashing ends are marked" {
  play(() => {
    team = Team()
    team.say_yes()
    team.cy.client.send(team.yes("Cooling", "10:15", "11:00"))
    tab = team.open_board(team.bo)
    expect read_off(tab, ".gap, .missing") == [(45, 75), (45, 75)]
    expect read_off(tab, ".ends-early") == [(0, 45), (-15, 60)]
    expect read_off(tab, ".starts-late") == [(75, 120)]
    expect tab.texts(css(".shared p")) == ["A gap of 30 min"]
  })
}

test "no window is drawn while anyone says no, or hasn't answered" {
  play(() => {
    team = Team()
    tab = team.open_board(team.bo)
    expect tab.texts(css(".shared p")) == ["No yeses yet"] and tab.is_visible("Waiting for Wen")

    team.say_yes()
    team.bo.client.send(team.no("Batteries", "Pack B is cold"))
    wait(1s)
    expect tab.texts(css(".standing")) == ["No", "Not yet", "Not yet", "Ready"]
    expect tab.texts(css(".station q")) == ["Pack B is cold"]
    expect tab.texts(css(".shared p")) == ["No window. Yeses share 09:10 to 10:00"]
    expect tab.count(css(".band, .shared .span")) == 0
  })
}

test "spans that only touch are marked, and one that's off the axis points its way" {
  play(() => {
    team = Team()
    team.bo.client.send(team.yes("Batteries", "09:00", "09:45"))
    team.cy.client.send(team.yes("Cooling", "09:45", "11:00"))
    tab = team.open_board(team.bo)
    expect tab.texts(css(".shared p")) == ["The spans only touch"]
    expect read_off(tab, ".ends-early, .starts-late") == [(0, 45), (45, 120)]

    team.wen.client.send(team.yes("Weather", "20:00", "21:00"))
    team.skip_to("10:30")
    wait(6s)
    tab.click("2 h")
    expect tab.texts(css(".off-axis")) == ["Earlier", "Later"]
  })
}

test "the deadline is marked while no go stands and one is possible, and the window is unchanged" {
  play(() => {
    team = Team(launch_minutes: 20)
    team.say_yes()
    tab = team.open_board(team.bo)
    expect read_off(tab, ".deadline-mark") == [(25, 25)] and read_off(tab, ".band") == [(10, 45)]
    expect tab.texts(css(".deadline p")) == ["Record a go before 09:25"]

    team.skip_to("09:10")
    wait(6s)
    expect tab.count(css(".deadline, .deadline-mark")) == 2
    if each(true, false) { team.dee.client.send(team.go()) } else { team.skip_to("09:25") }
    wait(6s)
    expect tab.count(css(".deadline, .deadline-mark")) == 0
  })
}

test "the last go's launch is drawn up to its due end, which moves only while the go stands" {
  play(() => {
    team = ready_team(launch_minutes: 20)
    team.dee.client.send(team.go())
    tab = team.open_board(team.bo)
    expect read_off(tab, ".go-mark, .launch .bar", tick: 30) == [(20, 20), (20, 40)]
    expect tab.texts(css(".launch p")) == ["At 09:20:00 · launch up to 09:40:00"]
    for (minutes, end) in [(24, 44), (25, 45), (10, 45)] {
      team.dee.client.send(team.set_length(minutes))
      wait(2s)
      expect read_off(tab, ".launch .bar", tick: 30) == [(20, end)]
    }

    expect read_off(tab, ".deadline-mark", tick: 30) == [(35, 35)]
  })
}

const as_recorded = "At 09:20:00 · launch up to 09:40:00"

test "a go that's withdrawn is drawn grey, and says when, until there's a new one" {
  play(() => {
    team = ready_team(launch_minutes: 20)
    team.dee.client.send(team.go())
    tab = team.open_board(team.bo)
    expect last_go(tab) == ("primary", [as_recorded])

    team.skip_to("09:22")
    team.dee.client.send(team.set_length(250))
    team.dee.client.send(team.set_length(10))
    expect last_go(tab)
      == ("neutral", ["At 09:20:00 · launch up to 13:30:00", "It was withdrawn at 09:22:00"])

    team.skip_to("09:23")
    team.dee.client.send(team.go())
    expect last_go(tab) == ("primary", ["At 09:23:00 · launch up to 09:33:00"])
  })
}

test "a go turns grey as it runs out, and not at its due end, and a later change leaves it so" {
  play(() => {
    team = ready_team(launch_minutes: 20)
    team.dee.client.send(team.go())
    team.skip_to("09:44")
    tab = team.open_board(team.bo)
    tab.click("24 h")  // Fit no longer reaches back to the go's mark.
    wait(53s)
    expect last_go(tab) == ("primary", [as_recorded])
    wait(1100ms)
    expect tab.count(css(".launch.tone-neutral")) == 1
    expect last_go(tab) == ("neutral", [as_recorded, "It ran out at 09:45"])
    team.bo.client.send(team.yes("Batteries", "09:00", "11:00"))
    expect last_go(tab) == ("neutral", [as_recorded, "It ran out at 09:45"])
  })
}

test "a closed poll draws its go as it was at the closing" {
  clock = each("09:41", "09:50")
  play(() => {
    team = ready_team(launch_minutes: 20)
    team.dee.client.send(team.go())
    team.skip_to(clock)
    team.dee.client.send(team.close(:launched))
    team.skip_to("15:00")
    (tone, words) = last_go(team.open_board(team.bo))
    if clock == "09:41" {
      expect tone == "primary" and words == [as_recorded]
    } else {
      expect tone == "neutral" and words == [as_recorded, "It ran out at 09:45"]
    }
  })
}

test "a closed poll's Fit takes in its go and its launch" {
  play(() => {
    team = ready_team(launch_minutes: 20)
    team.dee.client.send(team.go())
    team.skip_to("09:50")
    team.bo.client.send(team.yes("Batteries", "09:00", "11:00"))
    team.skip_to("09:55")
    team.dee.client.send(team.close(:launched))
    team.skip_to("15:00")
    tab = team.open_board(team.bo)
    expect read_off(tab, ".go-mark, .launch .bar", tick: 30) == [(20, 20), (20, 40)]
    expect tab.count(css(".deadline")) == 0

    tab.click("2 h")
    expect tab.count(css(".go-mark")) == 0 and tab.texts(css(".launch .off-axis")) == ["Earlier"]
  })
}
