// Searches for ions and modified peptides, through the server.
import server/scenarios { TestClient }
import ./scenes { Form, finished, one_protein, sign_up, submit, wide_header, with_server }

// Submits the form under this name, and returns the rows of its results.
fn rows_for(client: TestClient, name: Str, form: Form) -> List<Text> {
  expect submit(client, name, form).status() == 201
  _ = finished(client, name)
  results = client.get("/digests/{name}/matches").body
  rows = results.strip_prefix(wide_header) else panic("it has the two extra columns")
  rows.lines().map(row => Text(row))
}

test "the tolerance and the errors are measured from the mass of MH+" with scenarios {
  with_server(() => {
    ann = sign_up("ann")
    form = one_protein("LVNELTEFAK", "1163.642301 1163.642302 1162.623389", [("ion", "MH+")])
    expect rows_for(ann, "gel", form)
      == ["a,1,1,10,LVNELTEFAK,0,1162623389,1,1163642301,11636,10.000,,1163630665"]
    expect ann.get("/digests/gel").text_at("ion") == "MH+"
  })
}
