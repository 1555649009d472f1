// Only the person who is typing in a form may close it, and only on purpose.
import calls { Edit, Seen }
import test_tabs { BrowserTab, css }
import server/scenarios { wait }
import ./firm {
  appoint_as, come_off, confirm, correct_passage, Hand, hand, log_passage, mark_as_left, sail_on,
  the_manager, vouch, voyage,
}
import ./fleet { Job, plan_job, run_of }
import ./main { play }

// Ann, Bo and Cy are deckhands, who have just sailed with Di and Ed. Ann has vouched for Ed.
// Sam has accepted the skipper's place on a delivery.
data Scene {
  manager: Hand,
  ann: Hand,
  bo: Hand,
  cy: Hand,
  di: Hand,
  ed: Hand,
  sam: Hand,
  passage_id: Text,
  job: Job,
}

fn set_scene() -> Scene {
  (ann, bo, cy) = (hand("Ann", :deckhand), hand("Bo", :deckhand), hand("Cy", :deckhand))
  (di, ed) = (hand("Di"), hand("Ed"))
  passage_id = sail_on([ann, bo, cy, di, ed], voyage("2027-02-04", "2027-02-10"))
  _ = vouch(ann, ed, passage_id, :deckhand)
  job = plan_job(the_manager(), run_of("Dassie", "03-01", "03-01"))
  sam = hand("Sam", :coastal_skipper)
  job.book(0, sam)
  Scene { manager: job.manager, ann, bo, cy, di, ed, sam, passage_id, job }
}

// Each dialog that has something to type in, by each way of opening it.
table Form             | button: Str                    | field: Str {
  vouch_from_home      | "Vouch for Di"                 | "What you saw"
  vouch_from_profile   | "Vouch for Di"                 | "What you saw"
  vouch_from_passage   | "Vouch for Di"                 | "What you saw"
  reword               | "Reword your reference for Ed" | "What you saw"
  correct              | "Correct"                      | "Yacht"
  appoint_from_profile | "Appoint"                      | "Reason (optional)"
  appoint_from_list    | "Change Ann's appointment"     | "Reason (optional)"
  change_delivery      | "Change details"               | "Yacht"
  log_delivery         | "Log delivery"                 | "Yacht"
}

const typed = "Half a thought"

fn Scene.begin_typing(self, form: Form) -> BrowserTab {
  tab = match form {
    :vouch_from_home => @ann.client.open_tab("/")
    :vouch_from_profile => @ann.client.open_tab("/crew/{@di.id}")
    :vouch_from_passage | :reword => @ann.client.open_tab("/passages/{@passage_id}")
    :correct => @manager.client.open_tab("/passages/{@passage_id}")
    :appoint_from_profile => @manager.client.open_tab("/crew/{@ann.id}")
    :appoint_from_list => @manager.client.open_tab("/appointments")
    :log_delivery => @sam.client.open_tab("/deliveries/{@job.id}")
    :change_delivery => @manager.client.open_tab("/deliveries/{@job.id}")
  }

  tab.click(form.button)
  tab.type(form.field, typed)
  tab
}

type News =
  | others_vouch
  | sailor_is_appointed
  | writer_loses_level
  | newer_passage
  | passage_is_corrected
  | sailor_comes_off
  | sailor_leaves_firm
  | delivery_is_moved
  | delivery_is_canceled

fn Scene.bring_about(self, news: News) {
  match news {
    :others_vouch => for writer in [@bo, @cy] { _ = vouch(writer, @di, @passage_id, :deckhand) }
    :sailor_is_appointed => appoint_as(@manager, @di.id, :ocean_skipper)
    :writer_loses_level => appoint_as(@manager, @ann.id, none)
    :newer_passage => confirm(@di, log_passage(@ann, [@di], voyage("2027-02-20", "2027-02-22")))
    :passage_is_corrected => {
      change = Edit.of(voyage("2027-02-04", "2027-02-10"), voyage("2026-02-04", "2026-02-10"))
      _ = correct_passage(@manager, @passage_id, change)
    }
    :sailor_comes_off => come_off(@di, @passage_id)
    :sailor_leaves_firm => mark_as_left(@manager, @di.id)
    :delivery_is_moved => @job.change(run_of("Skua", "03-02", "03-03"))
    :delivery_is_canceled => @job.cancel()
  }
}

test "whatever happens in the firm, each open form keeps what's been typed"
    with scenarios, test_tabs {
  set_time_limit(5m)
  play(() => {
    scene = set_scene()
    tabs = Form.all.map(form => scene.begin_typing(form))
    scene.bring_about(each(News.all))
    wait(20s)
    closed = Form.all.filter(form => not has_typing(tabs[Int(form)], form))
    expect closed == []
  })
}

test "a stray click leaves each form open, and Escape or Cancel closes it"
    with scenarios, test_tabs {
  set_time_limit(5m)
  play(() => {
    scene = set_scene()
    for form in Form.all {
      tab = scene.begin_typing(form)
      tab.point_at(css("dialog"), -40.0, 40.0)
      tab.pointer_down()
      tab.pointer_up()
      expect has_typing(tab, form)
      tab.press("escape")
      expect tab.count(css("dialog")) == 0
      tab.click(form.button)
      tab.click("Cancel")
      expect tab.count(css("dialog")) == 0
    }
  })
}

fn has_typing(tab: BrowserTab, form: Form) -> Bool {
  tab.count(css("dialog")) == 1 and tab.value(form.field) == typed
}
