import test_tabs { css, open_tab }
import server/scenarios
import ./account { join_by_form, joined }
import ./main { play }

test "the crew list has everyone, and a sign-out clears every tab" with scenarios, test_tabs {
  play(() => {
    (_, tab) = (joined("Bo"), open_tab("/"))
    join_by_form(tab, "Ann")
    expect tab.texts(css("tbody td")) == ["Ann", "Bo", "Manager"]
    open_tab("/").click("Sign out")
    expect tab.is_visible("Sign in") and not tab.is_visible("Bo")
  })
}
