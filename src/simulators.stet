// The versions of the school's simulators, which the savings are credited to.
import error
import json { Json }
import sql { Row }
import server/db { Page, Tx }
import server/http { Created }
import server/owned
import server/row
import server/row_ids { Id }
import server/verbs { Verbs }
import ./access { Admin, Builder, SimulatorVersions }
import ./names { Name }

pub fn add_routes(edit router: http.Router<access.Token>) {
  router.read("GET /simulator-versions", list_versions)
  router.change("POST /simulator-versions", add_version)
  router.change("PATCH /simulator-versions/:id", rename_version)
}

pub data SimulatorVersion is Json, Row { id: Id<SimulatorVersions>, name: Name }
data Details is Json { name: Name }

fn list_versions(_: Builder, paging: owned.Wanted<100>) -> Page<SimulatorVersion> {
  db.page<SimulatorVersion>(access.simulator_versions(), "id", paging.page())
}

fn add_version(admin: Admin, edit tx: Tx, new: Details) -> Created<SimulatorVersion> {
  names.check_is_free(edit tx, new.name, access.simulator_versions())
  Created(row.required(tx.execute_one<SimulatorVersion>("""
    insert into {access.editable_simulator_versions(admin)} (name) values ({new.name}) returning *
    """)))
}

fn rename_version(
  admin: Admin,
  edit tx: Tx,
  id: Int,
  patch: http.Patch<Details>,
) -> SimulatorVersion {
  rows = access.editable_simulator_versions(admin)
  before = error.found(tx.find<SimulatorVersion>(rows, id))
  Details { name } = patch.applied_to(Details { name: before.name })
  if name != before.name {
    names.check_is_free(edit tx, name, access.simulator_versions().where("id <> {id}"))
  }

  after = SimulatorVersion { id: before.id, name }
  tx.save(rows, before, after)
  after
}
