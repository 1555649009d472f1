import test_tabs { css }
import server/scenarios { becomes_true }
import ./firm { hand, sail, vouch, withdraw }
import ./main { play }
import ./sample { sample_firm }

test "a profile's chain leads back to the appointments, with each person once"
    with scenarios, test_tabs {
  play(() => {
    firm = sample_firm()
    tab = firm.tom.client.open_tab("/crew/{firm.lerato.id}")
    expect tab.texts(css(".links strong")) == [
      "Lerato Khumalo", "Sipho Dlamini", "Anika Joubert", "Yusuf Abrahams", "Pieter van Wyk",
      "Thandi Mokoena",
    ]
    expect tab.texts(css(".links li:not(.anchored) p")) == [
      "Vouched for as watch leader by Sipho Dlamini Cape Town to Walvis Bay",
      "Vouched for as coastal skipper by Thandi Mokoena Cape Town to Walvis Bay",
      "Vouched for as coastal skipper by Yusuf Abrahams Durban to Cape Town",
      "Vouched for as ocean skipper by Anika Joubert Durban to Cape Town",
      "Vouched for as ocean skipper by Pieter van Wyk Cape Town to Tortola",
      "Vouched for as ocean skipper by Thandi Mokoena Cape Town to Tortola",
    ]
    expect tab.count(css(".anchored p", text: "Appointed by Marike de Villiers on Mar 1, 2027"))
      == 3
    expect tab.texts(css(".knot .name")) == tab.texts(css(".links strong")) + ["Marike de Villiers"]
    expect tab.texts(css(".knot.top text")) == ["Lerato Khumalo", "Watch leader"]
    expect tab.count(css(".knot.top .stripe")) == 2
    expect (tab.count(css(".rope")), tab.count(css(".rope.appoints"))) == (9, 3)

    tab.visit("/crew/{firm.zanele.id}")
    expect tab.count(css(".links li")) == 0 and tab.has_text(css("main"), "There's no chain yet.")
  })
}

test "when a cited reference is withdrawn, a spare one takes its place" with scenarios, test_tabs {
  play(() => {
    (ann, bo, cy, di) =
      (hand("Ann", :deckhand), hand("Bo", :deckhand), hand("Cy", :deckhand), hand("Di"))
    passage = sail([ann, bo, cy, di])
    ids = [copy ann, bo, cy].map(writer => vouch(writer, di, passage, :deckhand))
    tab = di.client.open_tab("/crew/{di.id}")
    expect tab.texts(css(".links strong")) == ["Di", "Ann", "Bo"]
    withdraw(ann, ids[0])
    expect becomes_true(15s, () => tab.texts(css(".links strong")) == ["Di", "Bo", "Cy"])
  })
}

test "in the drawing, each card is below those that rest on it" with scenarios, test_tabs {
  play(() => {
    firm = sample_firm()
    tab = firm.tom.client.open_tab("/crew/{firm.sipho.id}")
    cards = tab.bounding_boxes(css(".knot > rect:first-child"))
    expect tab.texts(css(".knot .name")).map(name => Text(name.cut(' ').0))
      == ["Sipho", "Anika", "Yusuf", "Pieter", "Thandi", "Marike"]
    expect cards[0].y < cards[1].y < cards[2].y and cards[4].y < cards[5].y
    expect cards[2].y == cards[3].y and cards[3].y == cards[4].y
    expect cards.all(card => cards.count(other => other.overlaps(card)) == 1)
  })
}
