import test_tabs { css }
import server/scenarios { wait }
import ./firm { appoint, hand, sail, vouch, withdraw }
import ./main { play }

test "the logbook says who did what, and whose levels it moved" with scenarios, test_tabs {
  play(() => {
    (ann, bo, cy) = (hand("Ann", :ocean_skipper), hand("Bo", :deckhand), hand("Cy"))
    tab = cy.client.open_tab("/logbook")
    passage = sail([ann, bo, cy])
    by_ann = vouch(ann, cy, passage, :watch_leader)
    _ = vouch(bo, cy, passage, :deckhand)
    appoint(bo, none)
    wait(14h)  // It's now past midnight in Cape Town, but not in UTC.
    withdraw(ann, by_ann)
    appoint(cy, none)  // Cy has no appointment, so this does nothing.
    tab.reload()
    expect tab.texts(css(".log p, .log .shifts li")) == [
      "Ann withdrew a reference for Cy as watch leader",
      "Manager ended the appointment of Bo",
      "Bo: Deckhand → Unrated",
      "Cy: Deckhand → Unrated",
      "Bo vouched for Cy as deckhand",
      "Cy: Unrated → Deckhand",
      "Ann vouched for Cy as watch leader",
      "Manager appointed Bo as deckhand",
      "Bo: Unrated → Deckhand",
      "Manager appointed Ann as ocean skipper",
      "Ann: Unrated → Ocean skipper",
    ]
    expect tab.texts(css(".log small"))[..2] == ["Mar 2, 2027", "Mar 1, 2027"]
    expect tab.texts(css(".log .rises strong")) == ["Cy", "Bo", "Ann"]

    // Cy's own history explains the fall, though Cy wasn't the one whose appointment ended.
    tab.visit("/crew/{cy.id}")
    tab.click("History")
    expect tab.texts(css(".log p")).size == 4
      and tab.texts(css(".log p"))[1] == "Manager ended the appointment of Bo"
  })
}

test "older entries start where the first page ends" with scenarios, test_tabs {
  play(() => {
    (_, ann, bo) = (hand("Cy", :deckhand), hand("Ann", :deckhand), hand("Bo"))
    passage = sail([ann, bo])
    for _round in 0..15 { withdraw(ann, vouch(ann, bo, passage, :deckhand)) }
    (address, older) = each(("/logbook", 2), ("/crew/{ann.id}?show=history", 1))
    tab = bo.client.open_tab(address)
    expect tab.count(css(".log p")) == 30
    tab.click("Older entries")
    expect tab.count(css(".log p")) == older and tab.is_visible("Manager appointed Ann as deckhand")
    expect not tab.is_visible("Older entries")
  })
}
