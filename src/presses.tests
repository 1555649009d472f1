// What the scenes on the page share: filling in a form, and pressing its button.
import test_tabs { BrowserTab, role }
import ./firm { Hand }
import ./rows { Voyage }

// The fields for a voyage, which call its dates something else while it's only planned.
pub fn type_voyage(tab: BrowserTab, voyage: Voyage, is_planned: Bool = false) {
  tab.type("Yacht", voyage.yacht)
  tab.type("Nautical miles", "{voyage.miles}")
  tab.type("From", voyage.origin)
  tab.type("To", voyage.destination)
  type_dates(tab, "{voyage.departed}", "{voyage.arrived}", is_planned: is_planned)
}

// These may be dates that no Voyage could have.
pub fn type_dates(tab: BrowserTab, from: Str, to: Str, is_planned: Bool = false) {
  tab.type(if is_planned { "Departs" } else { "Departed" }, from)
  tab.type(if is_planned { "Arrives" } else { "Arrived" }, to)
}

pub fn pick(tab: BrowserTab, picker: Str, name: Str) {
  tab.type(picker, name)
  tab.click(role(:option, name))
}

pub fn press_make_manager(tab: BrowserTab, name: Str) {
  tab.click("Make {name}@example.com a manager")
  tab.click("Make them a manager")
}

pub fn press_mark_as_left(tab: BrowserTab, name: Str) {
  tab.click("Mark {name}@example.com as having left")
  tab.click("They've left")
}

pub fn press_invite(tab: BrowserTab, role: Str, email: Str = "ann@example.com") {
  tab.type("Their name", "Ann Smit")
  tab.type("Their email", email)
  tab.type("Their role", role)
  tab.click("Invite")
}

pub fn press_delete_invitation(tab: BrowserTab, email: Str) {
  tab.click("Delete {email}")
  tab.click("Delete invitation")
}

pub fn press_appoint(tab: BrowserTab, level: Str, reason: Str = "") {
  tab.click("Appoint")
  tab.click(role(:radio, level))
  tab.type("Reason (optional)", reason)
  tab.click("Save appointment")
}

pub fn press_vouch(tab: BrowserTab, name: Str, remarks: Str) {
  tab.click("Vouch for {name}")
  tab.click(role(:radio, "Deckhand"))
  tab.type("What you saw", remarks)
  tab.click("Save reference")
}

pub fn press_delete_passage(tab: BrowserTab) {
  tab.click("Delete")
  tab.click("Delete passage")
}

// A tab whose next save takes 20 seconds to arrive.
pub fn slow_tab(owner: Hand, address: Str) -> BrowserTab {
  tab = owner.client.open_tab(address, browser: "boat")
  tab.set_network(:late_request(20s))
  tab
}

pub fn says_it_has_changed(tab: BrowserTab) -> Bool { tab.screen().contains("changed since") }
