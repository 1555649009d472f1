// Starts the server, which embeds the built page. Its settings are HOST, PORT, HOSTS, DATA,
// STET_BEHIND_PROXY, ADMIN_EMAIL, ADMIN_PASSWORD and those in mail_settings.stet.

import cores
import settings { Given }
import system
import server/backend
import server/built_page
import server/compression
import server/config
import server/earlier_pages
import server/http
import server/members
import server/private_rows
import server/saved_state
import ./access
import ./account_mail { Post }
import ./arrivals
import ./passage_views
import ./passages
import ./people
import ./privacy
import ./profiles
import ./references
import ./revisions
import ./routes
import ./state { database }

// Nothing else can look inside the private advice, or the counts that would show it had changed.
claim never uses private_rows.read_as except [access.advice, access.rewordings]

// Only these exports ask them, and src/privacy.stet has a proof for each.
claim never uses access.advice except [passage_views.one, profiles.one, references.reword]

claim never uses access.rewordings except [
  passage_views.one,
  profiles.one,
  references.reword,
  references.withdrawal,
  references.withdraw,
]

// The rules make every change raise a revision, so each is checked for lateness too. These four
// check what they decide, and then raise another subject's revision.
claim never uses revisions.raise except [
  revisions.decide,
  arrivals.link,
  passages.delete,
  people.withdraw,
  references.withdraw,
]

// An account is only removed by `members.withdraw_invitation`, which refuses one that was accepted.
claim never uses members.remove_account except [members.withdraw_invitation]
claim never uses members.delete_account

fn main() {
  system.private_file_modes()  // so that this machine's other users can't read what it saves
  host = settings.host("HOST") else "127.0.0.1"
  port = settings.port("PORT") else 8080
  routes.config().validate(host)  // so that a bad setting stops it before it upgrades the data
  var page = built_page.load()
  with saved_state.Store = database.open(state.store_options),
      Given = settings.give(Post.from_settings()) {
    // After a deploy, a returning visitor then downloads only what has changed in the scripts.
    earlier_pages.remember(edit page, database.upload_folder().path)
    people.add_first_manager()

    // Up to four cores serve requests. They share what's provided above, and each has its own
    // copy of anything that's created inside this call (stet doc SERVICE.cores).
    cores.each(config.core_count(port), _ => {
      http.serve(
        host,
        port,
        routes.config(),
        routes.identify,
        backend.error_response,
        store: database.upkeep(),
        router => {
          routes.add(edit router)

          router.public_page("GET /*", page)
          router.health("/healthz", () => true)
        },
        order: compression.Gzipped(),
      )
    })
  }
}
