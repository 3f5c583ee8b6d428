import test_tabs
import server/scenarios { anonymous }
import ./account { joined }
import ./main { play }

test "a new desk has no matches, and a visitor is asked to sign in" with scenarios, test_tabs {
  play(() => {
    expect joined("ann").open_tab("/").is_visible("No matches yet")
    expect anonymous().send(Server.matches.list()) fails e and e.kind is :signed_out
  })
}
