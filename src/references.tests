import tasks
import server/scenarios
import ./firm {
  appoint, come_off, confirm, hand, level_of, log_passage, mark_as_left, reword, sail, the_manager,
  up_to_date, vouch, voyage, withdraw,
}
import ./main { play, restart }

test "two references give a level, and withdrawing one takes it from all who rest on it"
    with scenarios {
  play(() => {
    (ann, bo, cy, di) =
      (hand("Ann", :ocean_skipper), hand("Bo", :coastal_skipper), hand("Cy"), hand("Di"))
    passage = sail([ann, bo, cy, di])
    _ = vouch(ann, cy, passage, :ocean_skipper)
    expect level_of(cy) is none
    by_bo = vouch(bo, cy, passage, :coastal_skipper)
    _ = (vouch(ann, di, passage, :watch_leader), vouch(cy, di, passage, :coastal_skipper))
    expect (level_of(cy), level_of(di)) == (some(:coastal_skipper), some(:watch_leader))

    restart()
    expect level_of(di) == :watch_leader
    withdraw(bo, by_bo)
    expect level_of(cy) is none and level_of(di) is none
    _ = vouch(bo, cy, passage, :deckhand)
    expect (level_of(cy), level_of(di)) == (some(:deckhand), some(:deckhand))
  })
}

test "a circle falls when the appointment that it began from ends" with scenarios {
  play(() => {
    (ann, bo) = (hand("Ann", :ocean_skipper), hand("Bo", :ocean_skipper))
    crew = [copy ann, copy bo, hand("Cy"), hand("Di")]
    passage = sail(crew)
    for writer in crew {
      for sailor in crew.filter(it => it.id != writer.id) {
        _ = vouch(writer, sailor, passage, :ocean_skipper)
      }
    }

    expect crew.all(sailor => level_of(sailor) == :ocean_skipper)
    appoint(bo, none)
    expect crew.map(sailor => level_of(sailor)) == [some(:ocean_skipper), none, none, none]
  })
}

test "nobody vouches for themselves, above their level, or twice from one passage" with scenarios {
  play(() => {
    (ann, bo) = (hand("Ann", :watch_leader), hand("Bo"))
    passage = sail([ann, bo])
    expect vouch(ann, ann, passage, :deckhand) fails e
      and e.message == "You can't vouch for yourself."
    expect vouch(bo, ann, passage, :deckhand) fails e
      and e.message.contains("until you hold a level")
    expect vouch(ann, bo, passage, :coastal_skipper) fails e
      and e.message.contains("which is watch leader")
    _ = vouch(ann, bo, passage, :watch_leader)
    expect vouch(ann, bo, passage, :deckhand) fails e and e.message.contains("already")
    _ = vouch(ann, bo, sail([ann, bo], month: 2), :watch_leader)
    expect level_of(bo) is none
  })
}

test "a reference takes a passage that both have confirmed, and holds them to it" with scenarios {
  play(() => {
    (ann, bo, cy) = (hand("Ann", :deckhand), hand("Bo", :deckhand), hand("Cy", :deckhand))
    passage = log_passage(ann, [bo], voyage("2027-01-04", "2027-01-20"))
    for (writer, sailor) in [(ann, bo), (bo, ann), (ann, cy), (cy, ann)] {
      expect vouch(writer, sailor, passage, :deckhand) fails e
        and e.message.contains("both confirmed")
    }

    confirm(bo, passage)
    (writer, sailor) = each((ann, bo), (bo, ann))
    id = vouch(writer, sailor, passage, :deckhand)
    expect come_off(bo, passage) fails e and e.message.contains("reference")
    withdraw(writer, id)
    come_off(bo, passage)
  })
}

test "only its writer withdraws or rewords a reference, and not even a manager" with scenarios {
  play(() => {
    (ann, bo, cy) = (hand("Ann", :deckhand), hand("Bo"), hand("Cy", :ocean_skipper))
    id = vouch(ann, bo, sail([ann, bo, cy]), :deckhand, "Stedy")
    seen = Seen.of(ann.client.send(Server.references.withdrawal(id)))
    change = Edit.of(Words { remarks: "Stedy" }, Words { remarks: "Steady" })
    for other in [bo, cy, the_manager()] {
      expect other.client.send(Server.references.withdrawal(id)) fails e and e.kind is :forbidden
      expect other.client.send(Server.references.withdraw(seen)) fails e and e.kind is :forbidden
      expect reword(other, id, change) fails e and e.kind is :forbidden
    }

    expect reword(ann, id, change).remarks == "Steady"
    expect ann.client.send(Server.references.withdraw(seen)) fails e
      and e.message == "Its words have changed since you saw them. Look again."
    withdraw(ann, id)
    expect ann.client.send(Server.references.withdraw(seen)) fails e
      and e.message.contains("withdrawn")
  })
}

test "references by someone who has left go on counting" with scenarios {
  play(() => {
    (ann, bo, cy) = (hand("Ann", :deckhand), hand("Bo", :deckhand), hand("Cy"))
    passage = sail([ann, bo, cy])
    _ = (vouch(ann, cy, passage, :deckhand), vouch(bo, cy, passage, :deckhand))
    mark_as_left(the_manager(), ann.id)
    expect level_of(cy) == :deckhand
  })
}

test "a sailor gains nothing by vouching just as their own support is withdrawn" with scenarios {
  play(() => {
    (ann, bo, cy, di) = (hand("Ann", :deckhand), hand("Bo", :deckhand), hand("Cy"), hand("Di"))
    passage = sail([ann, bo, cy, di])
    by_bo = vouch(bo, cy, passage, :deckhand)
    _ = (vouch(ann, cy, passage, :deckhand), vouch(ann, di, passage, :deckhand))
    withdrawing =
      Server.references.withdraw(Seen.of(bo.client.send(Server.references.withdrawal(by_bo))))
    writing =
      Server.references.write(passage, di.id, up_to_date(), Words { remarks: "Keen" }, :deckhand)
    simulate(only: [], () => {
      replies = tasks.map_index(2, i => if i == 0 {
        bo.client.post_call(withdrawing)
      } else {
        cy.client.post_call(writing)
      })

      (has_withdrawn, has_written) = (replies[0].status() == 200, replies[1].status() == 200)
      expect has_withdrawn != has_written
      expect level_of(di) == if has_written { some(:deckhand) } else { none }
    })
  })
}

test "a reference is saved once, even if the server crashes or its disk fails" with scenarios {
  play(() => {
    (ann, bo) = (hand("Ann", :deckhand), hand("Bo"))
    writing = Server.references.write(
      sail([ann, bo]),
      bo.id,
      up_to_date(),
      Words { remarks: "Keen" },
      :deckhand,
    )
    same_call = ann.client.with_header("idempotency-key", "first-reference")
    _ = simulate(() => same_call.post_call(writing))
    withdraw(ann, same_call.send(writing))
    expect ann.client.send(Server.references.options(bo.id)).earlier is none
  })
}
