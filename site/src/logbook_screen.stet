// What has happened to the firm's levels, or to one sailor's.
import icons { Icon }
import ../../src/logbook { Line }
import ../../src/rows { Deed }
import ./layout { Shell }
import ./parts { day_of, SailorLink, ShiftList }

view LogbookScreen(about: Text? = none, before: Text? = none) at "/logbook" in Shell {
  live page = await Server.logbook.page(about, before)

  <title>"Logbook"</title>
  <hgroup>
    <h1>"Logbook"</h1>
    <p>
      if about is none {
        "Every appointment, reference and withdrawal, with the levels that it moved."
      } else {
        "These entries are about one sailor. " <a href="/logbook">"Show everyone's"</a>
      }
    </p>
  </hgroup>
  <LogLines lines={@page.lines}/>
  if @page.next is some(next) { <OlderLink about={about} next={next}/> }
}

pub view OlderLink(about: Text?, next: Text) {
  <p>
    if about is some(id) {
      <a class="button" href="/logbook?about={id}&before={next}">"Older entries"</a>
    } else {
      <a class="button" href="/logbook?before={next}">"Older entries"</a>
    }
  </p>
}

pub view LogLines(lines: [Line]) {
  if lines.is_empty() {
    <p class="empty">"Nothing has been written in the logbook yet."</p>
  }
  <ol class="log">
    for line in lines {
      <li>
        match line.deed {
          :appointed(_) | :ended_appointment => <Icon name={icons.anchor}/>
          :vouched(_) => <Icon name={icons.feather}/>
          :withdrew(_) => <Icon name={icons.undo_2}/>
        }
        <div>
          <p><Sentence line={line}/></p>
          if not line.shifts.is_empty() { <ShiftList shifts={line.shifts}/> }
        </div>
        <small class="muted">{day_of(line.at)}</small>
      </li>
    }
  </ol>
}

view Sentence(line: Line) {
  live words = words_around(line.deed)

  <SailorLink sailor={line.actor}/> " {@words.0} "
  if line.is_invitation_deleted {
    "{line.sailor.name} " <span class="muted">"(invitation deleted)"</span>
  } else {
    <SailorLink sailor={line.sailor}/>
  }
  "{@words.1}"
}

// What goes before the sailor's name, and what goes after it.
fn words_around(deed: Deed) -> (Text, Text) {
  match deed {
    :appointed(level) => ("appointed", " as {level.noun}")
    :ended_appointment => ("ended the appointment of", "")
    :vouched(level) => ("vouched for", " as {level.noun}")
    :withdrew(level) => ("withdrew a reference for", " as {level.noun}")
  }
}
