// A small firm with a history, for page tests and for screenshots.
import ./firm {
  appoint, confirm, day, Hand, hand, log_passage, sail_on, set_profile, the_manager, up_to_date,
  vouch,
}
import ./references { Words }
import ./rows { Profile, Voyage }

// Pieter and Thandi are appointed ocean skippers, and Yusuf a coastal skipper. By references, Anika
// is an ocean skipper, Sipho a coastal skipper, Lerato a watch leader and Tom a deckhand. Zanele
// has one reference, and has yet to confirm the last passage.
pub data Firm {
  manager: Hand,
  pieter: Hand,
  thandi: Hand,
  yusuf: Hand,
  anika: Hand,
  sipho: Hand,
  lerato: Hand,
  tom: Hand,
  zanele: Hand,
}

pub fn sample_firm() -> Firm {
  firm = Firm {
    manager: the_manager(),
    pieter: sailor("Pieter", "van Wyk", "Simon's Town"),
    thandi: sailor("Thandi", "Mokoena", "Cape Town"),
    yusuf: sailor("Yusuf", "Abrahams", "Hout Bay"),
    anika: sailor("Anika", "Joubert", "Langebaan"),
    sipho: sailor("Sipho", "Dlamini", "Durban"),
    lerato: sailor("Lerato", "Khumalo", "Gqeberha"),
    tom: sailor("Tom", "Fairweather", "Knysna"),
    zanele: sailor("Zanele", "Nkosi", "Cape Town"),
  }

  set_profile(firm.manager, Profile { name: "Marike de Villiers", home_port: "Cape Town" })
  appoint(firm.pieter, :ocean_skipper, "Eleven Atlantic crossings for the firm")
  appoint(firm.thandi, :ocean_skipper, "Yachtmaster Ocean examiner")
  appoint(firm.yusuf, :coastal_skipper, "Knows every harbour from Lüderitz to Maputo")
  Firm { pieter, thandi, yusuf, anika, sipho, lerato, tom, zanele, .. } = firm

  atlantic = sail_on(
    [pieter, thandi, anika],
    trip("Southern Cross", "Cape Town", "Tortola", "2026-02-02", "2026-03-16", 5_700),
  )
  _ = vouch(
    pieter,
    anika,
    atlantic,
    :ocean_skipper,
    "Ran the boat from St Helena onward, and I slept well.",
  )
  _ = vouch(
    thandi,
    anika,
    atlantic,
    :ocean_skipper,
    "Jury-rigged the steering in mid-Atlantic without any fuss.",
  )
  coast = sail_on(
    [yusuf, anika, sipho],
    trip("Kelp Gull", "Durban", "Cape Town", "2026-05-04", "2026-05-11", 800),
  )
  _ = vouch(
    yusuf,
    sipho,
    coast,
    :coastal_skipper,
    "Picked his weather for the Wild Coast perfectly.",
  )
  _ = vouch(anika, sipho, coast, :ocean_skipper, "A natural. Give him a crossing.")
  namibia = sail_on(
    [thandi, sipho, lerato],
    trip("Benguela", "Cape Town", "Walvis Bay", "2026-09-07", "2026-09-13", 720),
  )
  _ = vouch(sipho, lerato, namibia, :watch_leader, "Sharp lookout in two days of fog.")
  words = Words {
    remarks: "Brought us into Lüderitz at night, by the book.",
    advice: "Reef earlier than you think you need to.",
  }

  _ = thandi.client.send(
    Server.references.write(namibia, lerato.id, up_to_date(), words, :coastal_skipper)
  )
  knysna = sail_on(
    [sipho, lerato, tom, zanele],
    trip("Dassie", "Knysna", "Hout Bay", "2027-01-11", "2027-01-14", 290),
  )
  _ = vouch(lerato, tom, knysna, :deckhand, "Cheerful, quick on the foredeck, and never seasick.")
  _ = vouch(sipho, tom, knysna, :deckhand, "Asks the right questions.")
  _ = vouch(sipho, zanele, knysna, :deckhand, "A good first trip. Steers a steady course.")
  confirm(
    lerato,
    log_passage(
      anika,
      [lerato, zanele],
      trip("Albatross", "Cape Town", "St Helena", "2027-02-08", "2027-02-21", 1_700),
    ),
  )
  firm
}

fn sailor(first_name: Str, surname: Str, home_port: Str) -> Hand {
  member = hand(first_name)
  set_profile(member, Profile { name: "{first_name} {surname}", home_port })
  member
}

fn trip(
  yacht: Str,
  origin: Str,
  destination: Str,
  departed: Str,
  arrived: Str,
  miles: Int,
) -> Voyage {
  Voyage { yacht, origin, destination, departed: day(departed), arrived: day(arrived), miles }
}
