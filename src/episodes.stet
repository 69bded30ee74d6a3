// An episode is a title, under which its drafts are kept.
import error
import json { Json }
import sql { Row }
import server/db { Page, Tx }
import server/http { Created, Staff }
import server/row
import server/verbs { Verbs }
import ./access { Producer }
import ./wire { Added, Name, Paging }

pub fn add_routes(edit router: http.Router<Text>) {
  router.change("POST /episodes", add_episode)
  router.read("GET /episodes", list_episodes)
}

pub data Episode { id: Int, title: Text }
pub Episode is Json
Episode is Row

pub fn find(edit tx: Tx, staff: Staff<Text>, id: Int) -> Episode {
  error.found(tx.find<Episode>(access.episodes(staff), id))
}

data NewEpisode is Json { title: Name }

fn add_episode(producer: Producer, edit tx: Tx, new: NewEpisode) -> Created<Added> {
  Created(
    row.required(
      tx.execute_one<Added>(
        "insert into {producer.episodes()} (title) values ({new.title}) returning *"
      )
    )
  )
}

fn list_episodes(staff: Staff<Text>, paging: Paging) -> Page<Episode> {
  db.page<Episode>(access.episodes(staff), "id", paging.page())
}
