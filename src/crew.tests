import test_tabs { css, open_tab }
import server/scenarios
import ./account { sign_in_by_form }
import ./firm { hand, mark_as_left }
import ./main { play }
import ./sample { sample_firm }

test "the crew list has everyone, and a sign-out clears every tab" with scenarios, test_tabs {
  play(() => {
    (_, _, tab) = (hand("Bo"), hand("Ann"), open_tab("/crew"))
    sign_in_by_form(tab, "ann", "a-password")
    expect tab.texts(css("tbody a")) == ["Ann", "Bo", "Manager"]
    open_tab("/crew").click("Sign out")
    expect tab.is_visible("Sign in") and not tab.is_visible("Bo")
  })
}

test "the crew list has each sailor's level and confirmed miles, most senior first"
    with scenarios, test_tabs {
  play(() => {
    firm = sample_firm()
    tab = firm.tom.client.open_tab("/crew")
    expect tab.texts(css(".stats dd")) == ["3", "2", "1", "1"]
    expect tab.texts(css("tbody a")).map(name => Text(name.cut(' ').0))
      == ["Anika", "Pieter", "Thandi", "Sipho", "Yusuf", "Lerato", "Tom", "Marike", "Zanele"]
    expect tab.texts(css("tbody tr:has(.badge) a"))
      == ["Pieter van Wyk", "Thandi Mokoena", "Yusuf Abrahams"]
    expect tab.texts(css("tbody td:nth-child(3)"))
      == ["8,200", "5,700", "6,420", "1,810", "800", "2,710", "290", "0", "290"]
    expect tab.texts(css("tbody td:nth-child(4)")) == ["3", "1", "2", "3", "1", "3", "1", "0", "1"]
    expect tab.texts(css("tbody td:nth-child(5)"))[..3]
      == ["Feb 21, 2027", "Mar 16, 2026", "Sep 13, 2026"]

    mark_as_left(firm.manager, firm.pieter.id)
    tab.reload()
    expect tab.texts(css(".stats dd")) == ["2", "2", "1", "1"]
      and not tab.is_visible("Pieter van Wyk")
    tab.click("Include those who've left")
    expect tab.is_visible("Pieter van Wyk")
  })
}
