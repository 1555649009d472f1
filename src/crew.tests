import test_tabs { css, open_tab }
import server/scenarios
import ./account { sign_in_by_form }
import ./main { play }
import ./people { invited }

test "the crew list has everyone, and a sign-out clears every tab" with scenarios, test_tabs {
  play(() => {
    (_, _, tab) = (invited("Bo"), invited("Ann"), open_tab("/"))
    sign_in_by_form(tab, "ann", "a-password")
    expect tab.texts(css("tbody td")) == ["Ann", "Bo", "Manager"]
    open_tab("/").click("Sign out")
    expect tab.is_visible("Sign in") and not tab.is_visible("Bo")
  })
}
