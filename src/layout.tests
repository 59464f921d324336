import test_tabs { css }
import server/scenarios
import ./account { joined }
import ./main { play }

with scenarios, test_tabs

test "the menu leads back to the board, and marks where you are" {
  play(() => {
    tab = joined("ned").open_tab("/check-in")
    expect tab.texts(css("nav [aria-current]")) == ["Check in"]
    tab.click("Board")
    expect tab.address() == "/" and tab.texts(css("nav [aria-current]")) == ["Board"]
  })
}
