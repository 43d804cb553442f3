// The office registers devices, and hands out their tokens.
import error
import json { Json }
import server/auth
import server/db { Tx }
import server/http
import server/verbs { Verbs }
import ./access { Office }
import ./ids { DeviceName }
import ./turns

pub fn add_routes(edit router: http.Router<access.Identity>) {
  // A token is never stored, so a retry can't be sent the same one.
  router.change("POST /devices", add_device, key: :ignored)
  router.change("POST /devices/:name/token", replace_token, key: :ignored)
}

data NewDevice is Json { name: DeviceName }

fn add_device(office: Office, edit tx: Tx, new: NewDevice) -> http.Response {
  turns.wait_for_turn(edit tx)
  token = auth.new_token()
  added = tx.execute_and_count("""
    insert into {access.devices(office)} (name, token_hash) values ({new.name}, {token.hash})
    on conflict (name) do nothing
    """)
  if added == 0 {
    fail error.conflict("A device already has that name.", code: "name_taken")
  }

  http.json_with_token(201, "token", token)
}

// For a device that's lost or replaced. Its last token stops working.
fn replace_token(office: Office, edit tx: Tx, name: DeviceName) -> http.Response {
  turns.wait_for_turn(edit tx)
  token = auth.new_token()
  tx.must_change(
    "update {access.devices(office)} set token_hash = {token.hash} where name = {name}"
  )
  http.json_with_token(201, "token", token)
}
