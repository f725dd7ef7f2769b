// Starts the server, which embeds the built page. Its settings are HOST, PORT, HOSTS, DATA,
// STET_BEHIND_PROXY, ADMIN_EMAIL, ADMIN_PASSWORD and those in mail_settings.stet.

import calls { Seen }
import cores
import settings
import system
import server/backend
import server/built_page
import server/compression
import server/config
import server/earlier_pages
import server/http
import server/private_rows
import server/saved_state
import server/store
import ./access
import ./answers
import ./entries { Snapshot }
import ./people
import ./privacy
import ./routes
import ./state { Answer, database }

// Only these can look inside a saved answer, and the second tells only whether it fits.
claim never uses private_rows.read_as except [access.reply, access.fits]

// An answer is only saved by these two mutations, once they've checked the screen that showed it.
// A row can be written in three ways, and package.stet rules out a fourth.
claim before store.Table<(Text, Text), Answer>.insert(_, key, _) inside answers.confirm,
    answers.correct {
  was_checked(key)
}

claim before store.Table<(Text, Text), Answer>.put(_, key, _) inside answers.confirm,
    answers.correct {
  was_checked(key)
}

claim before store.Table<(Text, Text), Answer>.update(_, key, _) inside answers.confirm,
    answers.correct {
  was_checked(key)
}

spec fn was_checked(key: (Text, Text)) -> Bool {
  last answers.check_up_to_date(_, _, member_id, seen) returned _
    and key == (member_id, seen.value.id)
}

// What a screen showed comes from its request. The server could make one up that's always current.
claim never uses Seen.of

fn main() {
  system.private_file_modes()  // so that this machine's other users can't read what it saves
  host = settings.host("HOST") else "127.0.0.1"
  port = settings.port("PORT") else 8080
  routes.config().validate(host)  // so that a bad setting stops it before it upgrades the data
  var page = built_page.load()
  with saved_state.Store = database.open(state.store_options) {
    // After a deploy, a returning visitor then downloads only what has changed in the scripts.
    earlier_pages.remember(edit page, database.upload_folder().path)
    people.add_first_admin()

    // Up to four cores serve requests. They share what's provided above, and each has its own
    // copy of anything that's created inside this call (stet doc SERVICE.cores).
    cores.each(config.core_count(port), _ => {
      http.serve(
        host,
        port,
        routes.config(),
        routes.identify,
        backend.error_response,
        store: database.upkeep(),
        router => {
          routes.add(edit router)

          router.public_page("GET /*", page)
          router.health("/healthz", () => true)
        },
        order: compression.Gzipped(),
      )
    })
  }
}
