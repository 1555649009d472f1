// The four levels, with those that a sailor holds and how near they are to the rest.
import ../../src/progress { Rung }
import ./parts { Stripes }

pub view Ladder(rungs: [Rung]) {
  <ol class="ladder" aria-label="Levels">
    for rung in rungs {
      <li class.held={rung.is_held} class.begun={not rung.is_held and not rung.backers.is_empty()}>
        <Stripes level={rung.level}/>
        <strong>{rung.level.title}</strong>
        <small>{progress_on(rung)}</small>
      </li>
    }
  </ol>
}

fn progress_on(rung: Rung) -> Text {
  if rung.is_held { return "Qualified" }
  backer = rung.backers.first() else return "Needs two references"
  "One of two, from {backer.name}"
}
