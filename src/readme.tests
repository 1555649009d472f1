// Follows the example in README.md, press by press.
import test_tabs { BrowserTab, css, open_tab, role }
import server/scenarios { checkpoint }
import ./account { mailed_code, sign_in_by_form }
import ./firm { voyage }
import ./main { play }
import ./presses { pick, type_voyage }
import ./rows { Voyage }

// Returns the link that's mailed to them.
fn invite_by_form(tab: BrowserTab, name: Str) -> Text {
  since = checkpoint()
  tab.type("Their name", name)
  tab.type("Their email", "{name.lower_ascii()}@example.com")
  tab.click("Invite")
  "/reset#{mailed_code(name, since)}"
}

fn sign_in_by_link(tab: BrowserTab, name: Str, link: Str) {
  tab.visit(link)
  tab.type("Password", "a-long-password")
  tab.click("Set password")
  tab.click("Sign in with it")
  sign_in_by_form(tab, name, "a-long-password")
}

// Returns the changes of level that the form showed.
fn vouch_for_anika(tab: BrowserTab) -> List<Text> {
  tab.click("Cape Town to Tortola")
  tab.click("I was aboard Southern Cross")
  tab.click("Vouch for Anika")
  tab.click("Watch leader")
  tab.type("What you saw", "Sound")
  shown = tab.texts(css("dialog .shifts li"))
  tab.click("Save reference")
  shown
}

test "in a new firm, a sailor earns a first level and its chain" with scenarios, test_tabs {
  play(() => {
    tab = open_tab("/")
    sign_in_by_form(tab, "manager", "a-password")
    tab.click("People")
    links = ["Pieter", "Thandi", "Anika"].map(name => invite_by_form(tab, name))
    tab.click("Appointments")
    for name in ["Pieter", "Thandi"] {
      pick(tab, "Appoint someone", name)
      tab.click(role(:radio, "Ocean skipper"))
      tab.click("Save appointment")
    }

    sign_in_by_link(tab, "Anika", links[2])
    tab.click("Log a passage")
    dated = voyage("2026-02-02", "2026-03-16", miles: 5_700)
    type_voyage(tab, Voyage { ..dated, yacht: "Southern Cross", destination: "Tortola" })
    for name in ["Pieter", "Thandi"] { pick(tab, "Shipmates", name) }
    tab.click("Log passage")

    sign_in_by_link(tab, "Pieter", links[0])
    expect vouch_for_anika(tab).is_empty()
    sign_in_by_link(tab, "Thandi", links[1])
    expect vouch_for_anika(tab) == ["Anika: Unrated → Watch leader"]
    tab.click(css(".crew a", text: "Anika"))
    expect tab.texts(css(".facts .level-tag")) == ["Watch leader"]
    expect tab.texts(css(".knot .name")) == ["Anika", "Pieter", "Thandi", "Manager"]
  })
}
