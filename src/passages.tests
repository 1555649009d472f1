import tasks
import server/scenarios { wait }
import ./firm {
  add_shipmate, come_off, confirm, correct_passage, delete_passage, hand, log_naming, log_passage,
  mark_as_left, remove_shipmate, the_manager, up_to_date, voyage,
}
import ./main { play }
import ./passage_views

test "a passage names its crew, and each confirms for themselves" with scenarios {
  play(() => {
    (ann, bo, cy) = (hand("Ann"), hand("Bo"), hand("Cy"))
    id = log_passage(ann, [bo, bo, ann], voyage("2027-01-04", "2027-01-20"))
    expect ann.client.send(Server.passage_views.list())[0].crew == "Ann"
    confirm(bo, id)
    expect ann.client.send(Server.passage_views.list())[0].crew == "Ann, Bo"
    expect confirm(cy, id) fails e and e.message.contains("aren't named")
    expect add_shipmate(cy, id, cy.id) fails e and e.kind is :forbidden
    expect remove_shipmate(ann, id, bo.id) fails e and e.kind is :forbidden
    expect come_off(ann, id) fails e and e.kind is :forbidden

    add_shipmate(bo, id, cy.id)
    expect remove_shipmate(cy, id, cy.id) fails e and e.kind is :forbidden
    remove_shipmate(ann, id, cy.id)
    come_off(bo, id)
    expect ann.client.send(Server.passage_views.one(id)).crew.size == 1
  })
}

test "a passage is logged only once it has arrived, by the date in Cape Town" with scenarios {
  play(() => {
    (ann, tomorrows) = (hand("Ann"), voyage("2027-02-20", "2027-03-02"))
    wait(12h)
    expect log_passage(ann, [], tomorrows) fails e and e.message.contains("once it has arrived")
    wait(1h)
    id = log_passage(ann, [], tomorrows)
    later = Edit.of(tomorrows, voyage("2027-02-20", "2027-03-03"))
    expect correct_passage(ann, id, later) fails e and e.message.contains("arrived")
  })
}

test "a year that's typed with two digits doesn't let a passage count twice" with scenarios {
  play(() => {
    (ann, right, short) =
      (hand("Ann"), voyage("2027-01-04", "2027-01-20"), voyage("0027-01-04", "0027-01-20"))
    id = log_passage(ann, [], right)
    expect log_passage(ann, [], short) fails e and e.message.contains("year in full")
    expect correct_passage(ann, id, Edit.of(right, short)) fails e
      and e.message.contains("year in full")
  })
}

test "nobody is on two passages at once" with scenarios {
  play(() => {
    (ann, bo, january) = (hand("Ann"), hand("Bo"), voyage("2027-01-04", "2027-01-20"))
    (anns, bos) = (log_passage(ann, [bo], january), log_passage(bo, [ann], january))
    expect confirm(bo, anns) fails e and e.message.starts_with("You were aboard Petrel then")
    expect log_passage(ann, [], voyage("2027-01-19", "2027-01-25")) fails _
    delete_passage(bo, bos)
    confirm(bo, anns)

    _ = log_passage(bo, [], voyage("2027-01-20", "2027-01-25"))
    longer = Edit.of(january, voyage("2027-01-04", "2027-01-21"))
    expect correct_passage(the_manager(), anns, longer) fails e
      and e.message.starts_with("Bo was aboard")
  })
}

test "a day trip can share its date with the start or the end of a passage, and with nothing else" {
  (passage, first, middle, last) = (
    voyage("2027-01-04", "2027-01-06"),
    voyage("2027-01-04", "2027-01-04"),
    voyage("2027-01-05", "2027-01-05"),
    voyage("2027-01-06", "2027-01-06"),
  )
  expect not passage.overlaps(each(first, last)) and not first.overlaps(middle)
  expect passage.overlaps(middle) and middle.overlaps(passage) and middle.overlaps(middle)
}

test "once a shipmate has confirmed a passage, it stays, and only a manager corrects it"
    with scenarios {
  play(() => {
    (ann, bo, first) = (hand("Ann"), hand("Bo"), voyage("2027-01-04", "2027-01-20"))
    (id, second) = (log_passage(ann, [bo], first), Voyage { ..first, miles: 9_000 })
    expect correct_passage(bo, id, Edit.of(first, second)) fails e and e.kind is :forbidden
    expect delete_passage(bo, id) fails e and e.kind is :forbidden
    _ = correct_passage(ann, id, Edit.of(first, second))
    expect bo.client.send(Server.passages.confirm(id, Seen.of(first), up_to_date())) fails e
      and e.code == "changed_elsewhere"

    confirm(bo, id)
    undo = Edit.of(second, first)
    expect correct_passage(ann, id, undo) fails e and e.kind is :forbidden
    expect delete_passage(ann, id) fails e and e.kind is :forbidden
    expect correct_passage(the_manager(), id, undo) == first
  })
}

test "a passage can't name a stranger, or someone who has left" with scenarios {
  play(() => {
    (ann, bo, january) = (hand("Ann"), hand("Bo"), voyage("2027-01-04", "2027-01-20"))
    mark_as_left(the_manager(), bo.id)
    expect log_passage(ann, [bo], january) fails e and e.message.contains("Bo has left")
    expect log_naming(ann, ["nobody"], january) fails e and e.kind is :not_found
    expect ann.client.send(Server.passage_views.list()).is_empty()
  })
}

test "of a deletion and a confirmation at the same moment, just one succeeds" with scenarios {
  play(() => {
    (ann, bo, january) = (hand("Ann"), hand("Bo"), voyage("2027-01-04", "2027-01-20"))
    id = log_passage(ann, [bo], january)
    simulate(only: [], () => {
      statuses = tasks.map_index(2, i => if i == 0 {
        ann.client.post_call(Server.passages.delete(id, up_to_date())).status()
      } else {
        bo.client.post_call(Server.passages.confirm(id, Seen.of(january), up_to_date())).status()
      })

      crews = ann.client.send(Server.passage_views.list()).map(row => row.crew)
      expect (statuses == [200, 404] and crews.is_empty())
        or (statuses == [403, 200] and crews == ["Ann, Bo"])
    })
  })
}
