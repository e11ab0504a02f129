// The routes for client files.
import json { Json }
import uuid { Uuid }
import server/db { Tx }
import server/http { Created }
import server/row
import server/verbs { Verbs }
import ./access { Preparer }

pub fn add_routes(edit router: http.Router<Text>) { router.change("POST /files", open_joint_file) }

data Opened is Json { id: Uuid }

fn open_joint_file(preparer: Preparer, edit tx: Tx) -> Created<Opened> {
  id = row.required(
    tx.execute_one<Uuid>(
      "insert into {access.all_files(preparer)} (created_at) values (now()) returning id"
    )
  )
  Created(Opened { id })
}
