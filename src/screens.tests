// How scenes read a board, and work its forms. A helper that one feature needs stays in its tests.
import test_tabs { BrowserTab, css }
import server/scenarios { wait }
import ./team { Team }

// Returns the headline, and then the details, once the page has caught up.
pub fn outlook(tab: BrowserTab) -> List<Text> {
  wait(6s)
  tab.texts(css(".verdict h2, .verdict li"))
}

// Returns what each of the viewer's cards says.
pub fn cards(tab: BrowserTab) -> List<Text> { tab.texts(css(".answer p")) }

pub fn expect_hold(boards: [BrowserTab], headline: Str) {
  for tab in boards {
    expect tab.has_text(css(".alarm"), "Hold.") and tab.is_visible(headline)
  }
}

// Returns the tone in which both the go's mark and its row are drawn, and what the row says.
pub fn last_go(tab: BrowserTab) -> (Str, List<Text>) {
  wait(6s)
  tone = ["primary", "neutral"].first_where(it => {
    tab.count(css(":is(.go-mark, .launch).tone-{it}")) == 2
  })

  (tone else "mixed", tab.texts(css(".launch p")))
}

// Closes the poll as launched by its form. Returns what that said of the go, and what the summary
// says of it at 15:00.
pub fn close_by_form(team: Team, clock: Str) -> (List<Text>, Text) {
  team.skip_to(clock)
  tab = team.open_board(team.dee)
  tab.click("Close the poll…")
  warnings = tab.texts(css("dialog .alert"))
  tab.click("Launched")
  tab.click("Close it")
  team.skip_to("15:00")
  (warnings, copy outlook(tab)[2])
}
