// Searches for ions and modified peptides, through the server.
import server/scenarios { TestClient }
import ./search
import ./scenes { Form, finished, one_protein, sign_up, submit, wide_header, with_server }

// Submits the form under this name, and returns the rows of its results.
fn rows_for(client: TestClient, name: Str, form: Form) -> List<Text> {
  expect submit(client, name, form).status() == 201
  _ = finished(client, name)
  results = client.get("/digests/{name}/matches").body
  rows = results.strip_prefix(wide_header) else panic("it has the two extra columns")
  rows.lines().map(row => Text(row))
}

test "the tolerance and the errors are measured from the mass of MH+" with scenarios {
  with_server(() => {
    ann = sign_up("ann")
    form = one_protein("LVNELTEFAK", "1163.642301 1163.642302 1162.623389", [("ion", "MH+")])
    expect rows_for(ann, "gel", form)
      == ["a,1,1,10,LVNELTEFAK,0,1162623389,1,1163642301,11636,10.000,,1163630665"]
    expect ann.get("/digests/gel").text_at("ion") == "MH+"
  })
}

const alkylated: List<(Text, Text)> = [("ion", "MH+"), ("fixed_modifications", "C+57.021464")]

test "an alkylated peptide's MH+ only matches if the upload says so" with scenarios {
  with_server(() => {
    ann = sign_up("ann")
    expect rows_for(ann, "gel", one_protein("YICDNQDTISSK", "1443.642", alkylated))
      == ["a,1,1,12,YICDNQDTISSK,0,1385613295,1,1443642000,-35,-0.024,1xC+57.021464,1443642035"]

    expect submit(ann, "plain", one_protein("YICDNQDTISSK", "1443.642")).status() == 201
    _ = finished(ann, "plain")
    expect ann.get("/digests/plain/matches").body == search.plain_header
  })
}

test "a modification's letter stands only for itself" with scenarios {
  with_server(() => {
    form = one_protein("IJLLK", "598.441784 600.441784", [("fixed_modifications", "L+1, W+5")])
    expect rows_for(sign_up("ann"), "gel", form)
      == ["a,1,1,5,IJLLK,0,598441784,2,600441784,0,0.000,2xL+1.000000,600441784"]
  })
}
