// Producers add accounts.
import json { Json }
import server/db { Tx }
import server/http { Created }
import server/row
import server/verbs { Verbs }
import ./access { Producer, Role }
import ./wire { Added, Name }

pub fn add_routes(edit router: http.Router<Text>) { router.change("POST /accounts", add_account) }

data NewAccount is Json { name: Name, role: Role }

fn add_account(producer: Producer, edit tx: Tx, new: NewAccount) -> Created<Added> {
  Created(
    row.required(
      tx.execute_one<Added>(
        "insert into {producer.accounts()} (name, role) values ({new.name}, {new.role}) returning *"
      )
    )
  )
}
