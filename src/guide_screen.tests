import test_tabs { css }
import server/scenarios
import ./account { joined }
import ./main { play }

test "a newcomer tries the middle answer, and sees an example chart" with scenarios, test_tabs {
  play(() => {
    (tab, answer) = (joined("ned").open_tab("/"), css("[role=status] .color-label"))
    tab.click("See how it works")
    expect tab.texts(answer) == ["Too few replies"] and tab.count(css(".middle")) == 0
    tab.click("Add amber")
    expect tab.texts(answer) == ["Amber"] and tab.texts(css(".middle")) == ["Amber"]
    tab.click("Add green")
    expect tab.texts(answer) == ["Green"] and tab.texts(css(".middle")) == ["Green"]
    expect tab.texts(css(".flag text")) == ["3 weeks early", "2 weeks early"]
    expect tab.has_text(css("main"), "a director can still pack it")
    expect tab.has_text(css("main"), "or disable members")
    expect tab.is_visible("Worries") and tab.is_visible("Follow-ups")
    expect tab.has_text(css("main"), "takes them off every project")
    expect tab.has_text(css("main"), "you know that nobody else did")
  })
}
