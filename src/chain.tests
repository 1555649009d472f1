import test_tabs { css }
import server/scenarios { becomes_true }
import ./firm { hand, sail, vouch, withdraw }
import ./main { play }
import ./sample { sample_firm }

test "a profile's chain leads back to the appointments, with each person once"
    with scenarios, test_tabs {
  play(() => {
    firm = sample_firm()
    tab = firm.tom.client.open_tab("/crew/{firm.lerato.id}")
    expect tab.texts(css(".links strong")) == [
      "Lerato Khumalo", "Sipho Dlamini", "Anika Joubert", "Yusuf Abrahams", "Pieter van Wyk",
      "Thandi Mokoena",
    ]
    expect tab.texts(css(".links li:not(.anchored) p")) == [
      "Sipho Dlamini vouches for watch leader, after Cape Town to Walvis Bay",
      "Thandi Mokoena vouches for coastal skipper, after Cape Town to Walvis Bay",
      "Yusuf Abrahams vouches for coastal skipper, after Durban to Cape Town",
      "Anika Joubert vouches for ocean skipper, after Durban to Cape Town",
      "Pieter van Wyk vouches for ocean skipper, after Cape Town to Tortola",
      "Thandi Mokoena vouches for ocean skipper, after Cape Town to Tortola",
    ]
    expect tab.count(css(".anchored p", text: "Appointed by Marike de Villiers on Mar 1, 2027"))
      == 3
    expect tab.texts(css(".knot .name")) == tab.texts(css(".links strong")) + ["Marike de Villiers"]
    expect tab.texts(css(".knot.top text")) == ["Lerato Khumalo", "Watch leader"]
    expect tab.count(css(".knot.top .stripe")) == 2
    expect (tab.count(css(".rope")), tab.count(css(".rope.appoints"))) == (9, 3)

    tab.visit("/crew/{firm.zanele.id}")
    expect tab.count(css(".links li")) == 0 and tab.has_text(css("main"), "There's no chain yet.")
  })
}

test "when a cited reference is withdrawn, a spare one takes its place" with scenarios, test_tabs {
  play(() => {
    (ann, bo, cy, di) =
      (hand("Ann", :deckhand), hand("Bo", :deckhand), hand("Cy", :deckhand), hand("Di"))
    passage = sail([ann, bo, cy, di])
    ids = [copy ann, bo, cy].map(writer => vouch(writer, di, passage, :deckhand))
    tab = di.client.open_tab("/crew/{di.id}")
    expect tab.texts(css(".links strong")) == ["Di", "Ann", "Bo"]
    withdraw(ann, ids[0])
    expect becomes_true(15s, () => tab.texts(css(".links strong")) == ["Di", "Bo", "Cy"])
  })
}
