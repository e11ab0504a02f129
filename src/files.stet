// The routes for client files.
import json { Json }
import uuid { Uuid }
import server/db { Tx }
import server/http { Created }
import server/row
import server/verbs { Verbs }
import ./access { InFile, Preparer }
import ./clients { Details, Listed }
import ./ownership { Side }
import ./query { NoQuery }

pub fn add_routes(edit router: http.Router<Text>) {
  router.change("POST /files", open_joint_file)
  router.query("GET /files/:file", show_file)
}

data Couple is Json { first: Details, second: Details }
data Opened is Json { id: Uuid, first_client_id: Uuid, second_client_id: Uuid }

fn open_joint_file(preparer: Preparer, edit tx: Tx, _: NoQuery, couple: Couple) -> Created<Opened> {
  id = row.required(
    tx.execute_one<Uuid>(
      "insert into {access.all_files(preparer)} (created_at) values (now()) returning id"
    )
  )
  first_client_id = add_client(edit tx, preparer, id, :first, couple.first)
  second_client_id = add_client(edit tx, preparer, id, :second, couple.second)
  Created(Opened { id, first_client_id, second_client_id })
}

fn add_client(edit tx: Tx, preparer: Preparer, file_id: Uuid, side: Side, new: Details) -> Uuid {
  row.required(tx.execute_one<Uuid>("""
    insert into {access.all_clients(preparer)} (file_id, side, name, email, phone, address)
    values ({file_id}, {side}, {new.name}, {new.email}, {new.phone}, {new.address}) returning id
    """))
}

data Overview is Json { id: Uuid, stage: Text, joint_id: Uuid?, clients: List<Listed> }

fn show_file(file: InFile, edit tx: Tx, _: NoQuery) -> Overview {
  stage = match file.stage {
    :joint => "joint"
    :separated => "separated"
    :own(_) => "own"
  }

  clients = tx.all<Listed>("select * from {file.clients()} order by side")
  Overview { id: file.id, stage, joint_id: file.joint_id, clients }
}
