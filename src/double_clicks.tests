// When a row is removed, the next row's button slides under the pointer.
import test_tabs { css }
import server/scenarios { wait }
import ./fieldwork { mill_creek }
import ./main { play }
import ./people

with scenarios, test_tabs

// Each list whose rows can be removed, with its screen and the button in one of its rows.
table Listing | screen: Str | button: Str {
  corners     | "/setup"    | `[aria-label="Remove corner 2"]`
  crew        | "/crew"     | `[aria-label="Remove Ann"]`
  queue       | "/review"   | `[aria-label="N500 E500"] button:last-child`
  invitations | "/people"   | `[aria-label="Delete cy@example.com"]`
}

test "a double click removes just one row of any list" {
  play(() => {
    (team, listing) = (mill_creek(), each(Listing.all))
    team.dig([(500, 500, :empty), (500, 500, :finds), (510, 500, :empty), (510, 500, :finds)])
    for name in ["cy", "di"] {
      team.dee.send(Server.people.invite(name, "{name}@example.com", :digger))
    }

    address = if listing is :invitations { listing.screen } else { team.address(listing.screen) }
    tab = team.dee.open_tab(address)
    if listing is :corners {
      for corner in [2, 1] { tab.click("Add a corner after {corner}") }
    }

    rows = css(".corners > li, tbody > tr, .record, .list > li")
    count = tab.count(rows)
    tab.double_click(css(listing.button))
    wait(1s)
    expect tab.count(rows) == count - 1
  })
}
