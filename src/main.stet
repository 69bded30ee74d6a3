// A service that carries an interviewee's withdrawal of a passage through transcripts, clips and
// every draft of an episode. NOTES.md has the rules that must always hold.

import cores
import keys
import settings
import system
import server/config
import server/db { Db }
import server/http
import server/owned
import ./access { Role }
import ./accounts
import ./airings
import ./clips
import ./cut_list
import ./database
import ./draft_views
import ./drafts
import ./episodes
import ./late_lines
import ./ownership
import ./reports
import ./retractions
import ./spans
import ./tapes
import ./transcripts
import ./withdrawals

// No route withdraws a passage unless it's the speaker's own, by the lines that the same
// transaction has read.
claim before withdrawals.save(_, speaker, tape_id, passage) inside db.change {
  any access.turns_during(_, tape_read, span_read) returned turns {
    tape_read == tape_id
      and span_read == passage
      and ownership.belongs_to(access.account_id(speaker), passage, turns)
  }
}

claim before retractions.save(_, speaker, tape_id, stretch, passages) inside db.change {
  any access.turns_during(_, tape_read, span_read) returned turns {
    tape_read == tape_id and span_read == stretch and every passage in passages {
      passage.is_inside(stretch)
        and ownership.belongs_to(access.account_id(speaker), passage, turns)
    }
  }
}

claim before late_lines.save(_, _, tape_id, passages) inside db.change {
  any access.turns_during(_, tape_read, span_read) returned turns {
    tape_read == tape_id and span_read == spans.whole_tape and every passage in passages {
      ownership.belongs_to(passage.speaker_id, passage.span, turns)
    }
  }
}

claim never uses access.Producer.withdrawals except [late_lines.save]
claim never uses access.writable_withdrawals except [withdrawals.save, retractions.save]
claim never uses withdrawals.add_all except [retractions.save, late_lines.save]
claim never uses access.erase_own_words except [withdrawals.save, retractions.save]
claim never uses access.writable_retractions except [retractions.save]

// A speaker's request reads other people's rows in just these two, and neither returns any words.
claim never uses owned.Whole.any_owner_read except [access.turns_during, access.last_withdrawal_id]

fn add_routes(edit router: http.Router<Text>) {
  accounts.add_routes(edit router)
  tapes.add_routes(edit router)
  transcripts.add_routes(edit router)
  withdrawals.add_routes(edit router)
  retractions.add_routes(edit router)
  clips.add_routes(edit router)
  episodes.add_routes(edit router)
  drafts.add_routes(edit router)
  draft_views.add_routes(edit router)
  cut_list.add_routes(edit router)
  reports.add_routes(edit router)
  airings.add_routes(edit router)
  router.health("/healthz", () => true)
}

// HOSTS lists the names that the server answers to, and DATABASE_URL names the database.
pub fn main() {
  system.private_file_modes()  // so that this machine's other users can't read what it saves
  host = settings.host("HOST") else "127.0.0.1"
  port = settings.port("PORT") else 8080
  admin_token = Keys.get("ADMIN_TOKEN") else fail config.invalid("ADMIN_TOKEN", "it isn't set")
  if not keys.has_min_size(admin_token, 16) {
    fail config.invalid("ADMIN_TOKEN", "it's under 16 bytes, so it could be guessed")
  }

  http_config = http.Config { max_body: 65_536, staff_role: Int(Role.editor) }

  // Check the settings first, since a migration can't be undone.
  http_config.validate(host)

  // Transactions behave as if they ran one at a time, across all copies of the server. So what a
  // handler has checked is still true when it commits.
  var opened = db.open_from_settings(db.all_serializable())
  opened.migrate<database.Migrations>()

  // Up to four cores serve requests. They share what's created above, and the database's
  // connections. Each has its own copy of anything that's created inside this call.
  cores.each(config.core_count(port), _ => {
    with Db = opened {
      http.serve(
        host,
        port,
        http_config,
        request => access.sign_in(request, admin_token),
        http.json_errors,
        add_routes,
      )
    }
  })
}
