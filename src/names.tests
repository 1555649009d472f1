import calls { Edit, Seen }
import server/scenarios
import ./account { joined }
import ./firm { hand, the_manager }
import ./main { play }
import ./people
import ./rows { Profile }

test "nobody comes into the firm, or is renamed, under another sailor's name" with scenarios {
  play(() => {
    (_, bo, cy, manager) = (hand("Ann"), hand("Bo"), joined("Cy"), the_manager().client)
    taken = "already has someone called Ann"
    renaming = ["Bo", "Cy"].map(
      name => Server.account.edit_profile(Edit.of(Profile { name }, Profile { name: " ANN" }))
    )
    expect bo.client.send(renaming[0]) fails e and e.message.contains(taken)
    expect manager.send(Server.people.invite("ann", "other@example.com", :sailor)) fails e
      and e.message.contains(taken)

    // A newcomer can't learn who is in the firm by trying names, so it's the manager who is told.
    _ = cy.send(renaming[1])
    letting_in = Server.people.let_in(cy.send(Server.account.me()).id, Seen.of(:waiting))
    expect manager.send(letting_in) fails e and e.message.contains(taken)
  })
}
