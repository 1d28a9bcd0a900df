// Follows the survey in README.md, so change the two together.
import test_tabs { css, open_tab }
import server/scenarios { wait }
import ./account { sign_in_by_form }
import ./main { play }
import ./on_screen { offered, send_form, statuses }

with scenarios, test_tabs

test "the README's survey closes a site" {
  play(() => {
    tab = open_tab("/")
    sign_in_by_form(tab, "admin", "a-password")
    tab.click("New project")
    tab.type("Project name", "Mill Creek")
    tab.click("Start the project")

    tab.type("North", "550")
    tab.type("East", "550")
    tab.click("Go")
    send_form(tab, "N550 E550", "Finds")

    rounds: List<List<Text>> = [
      ["N560 E550", "N550 E540", "N550 E560", "N540 E550"],
      ["N570 E550", "N550 E530", "N550 E570", "N530 E550"],
    ]
    for holes in rounds {
      expect statuses(tab) == ["Open: more to dig"] and offered(tab) == holes
      for hole in holes {
        wait(1s)
        tab.click(hole)
        send_form(tab, hole, "Empty")
      }
    }

    expect tab.texts(css(".site h2")) == ["Site 1"] and statuses(tab) == ["Closed"]
    expect tab.is_visible("Nothing is left to dig. Every site is closed.")
  })
}
