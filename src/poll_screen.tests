// Where things are on a board. These measure it in a real browser.
import test_tabs { BrowserTab, css }
import server/scenarios { wait }
import ./main { play }
import ./team { ready_team }

with scenarios, test_tabs

// Whether all of it shows without scrolling, above any bar that's along the foot of the window.
fn is_in_view(tab: BrowserTab, selector: Str, window_height: Int) -> Bool {
  (box, nav) = (tab.bounding_box(css(selector)), tab.bounding_box(css(".shell > header nav")))
  foot = if nav.y > 100.0 { nav.y } else { F64(window_height) }
  box.y >= 0.0 and box.y + box.height <= foot
}

test "a No button stays put through a go, a hold, a clash and a lost connection" {
  set_time_limit(2m)
  (width, height) = each((390, 800), (1280, 800))
  play(() => {
    team = ready_team()
    tab = team.open_board(team.wen)
    tab.resize(width, height)
    wait(1s)
    place = tab.bounding_box("No for Weather")
    expect place.height >= 44.0 and is_in_view(tab, ".answer .no", height)

    for headline in ["Go for launch", "No from Batteries", "No shared window", "cut off"] {
      match headline {
        "Go for launch" => team.dee.client.send(team.go())
        "No from Batteries" => team.bo.client.send(team.no("Batteries"))
        "No shared window" => team.bo.client.send(team.yes("Batteries", "11:30", "12:00"))
        else => tab.set_network(:offline)
      }

      wait(20s)
      expect if headline == "cut off" {
        tab.has_text(css("main"), "isn't live")
      } else {
        tab.is_visible(headline)
      }

      expect tab.bounding_box("No for Weather") == place
      expect is_in_view(tab, ".verdict h2", height)
      expect headline == "Go for launch" or is_in_view(tab, ".alarm", height)
    }
  })
}
