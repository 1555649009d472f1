// A sailor's level, the references behind it, and their passages.
import avatar { Avatar }
import widgets/tabs
import ../../src/logbook
import ../../src/profiles { Dossier }
import ./appointment_dialog { AppointmentDialog }
import ./chain_view { Chain }
import ./ladder { Ladder }
import ./layout { Shell }
import ./logbook_screen { LogLines, OlderLink }
import ./parts { LevelTag }
import ./reference_card { ReferenceList }
import ./reference_dialogs { Occasion, VouchButton, VouchDialog }
import ./voyage_parts { distance, particulars, route }

type Section = chain | received | written | passages | history

view ProfileScreen(id: Text, edit show: Section = :chain) at "/crew/{id}" in Shell {
  live dossier = await Server.profiles.one(id)

  <title>{@dossier.sailor.name}</title>
  <Heading dossier={@dossier}/>
  if not @dossier.profile.about.is_blank() { <p class="about">{@dossier.profile.about}</p> }
  <Ladder rungs={@dossier.ladder}/>
  <tabs.Tabs
    id="record"
    aria-label="Record"
    items={Section.all}
    selected={@show}
    on.select={@show = value}
  >
    view label(section) {
      match section {
        :chain => "Chain of trust"
        :received => "References ({@dossier.received.size})"
        :written => "Written ({@dossier.written.size})"
        :passages => "Passages ({@dossier.passages.size})"
        :history => "History"
      }
    }
  </tabs.Tabs>
  <tabs.Panel id="record">
    match @show {
      :chain => <Chain steps={@dossier.chain}/>
      :received => <ReferenceList
        cards={@dossier.received}
        empty="Nobody has vouched for them yet."
      />
      :written => <ReferenceList
        cards={@dossier.written}
        empty="They haven't vouched for anyone yet."
      />
      :passages => <Passages dossier={@dossier}/>
      :history => <History sailor_id={id}/>
    }
  </tabs.Panel>
}

view Heading(dossier: Dossier) {
  var is_appointing = false
  var vouching: Occasion? = none

  <header class="profile">
    <div class="row">
      <Avatar name={dossier.sailor.name}/>
      <hgroup>
        <h1>{dossier.sailor.name}</h1>
        <p class="row facts">
          <LevelTag level={dossier.sailor.level}/>
          <span>"{distance(dossier.miles)} logged"</span>
          if not dossier.profile.home_port.is_blank() { <span>{dossier.profile.home_port}</span> }
          if dossier.has_left { <span class="badge warning">"Has left the firm"</span> }
        </p>
      </hgroup>
    </div>
    <div class="row">
      if dossier.is_me { <a class="button" href="/account">"Edit profile"</a> }
      if dossier.may_appoint {
        <button on.click={@is_appointing = true}>"Appoint"</button>
      }
      if dossier.to_vouch_from is some(passage) {
        latest = Occasion { sailor: dossier.sailor, passage_id: passage.id, voyage: passage.voyage }
        <VouchButton class="primary" occasion={latest} on.vouch={@vouching = value}/>
      }
    </div>
  </header>
  if @is_appointing {
    <AppointmentDialog sailor={dossier.sailor} on.close={@is_appointing = false}/>
  }
  if @vouching is some(occasion) {
    <VouchDialog occasion={occasion} on.close={@vouching = none}/>
  }
}

view Passages(dossier: Dossier) {
  if dossier.passages.is_empty() { <p class="empty">"They haven't confirmed a passage yet."</p> }
  <ul class="list sailed">
    for passage in dossier.passages {
      <li>
        <div>
          <a href="/passages/{passage.id}">{route(passage.voyage)}</a>
          <small>{particulars(passage.voyage)}</small>
        </div>
      </li>
    }
  </ul>
}

view History(sailor_id: Text) {
  live loaded = Server.logbook.page(sailor_id, none)

  if @loaded is some(page) {
    <LogLines lines={page.lines}/>
    if page.next is some(next) { <OlderLink about={sailor_id} next={next}/> }
  }
}
