import server/scenarios
import ./samples { TestUpload, alkylated, observing, one_protein }
import ./scenes { rows_for, sign_up, with_server }

fn rounded(attodaltons: i128) -> Int { Attodaltons(attodaltons).rounded() }

test "a mass is rounded to the nearest microdalton, and a half to the even one" {
  expect [-1, 0, 1].map(off => rounded(2_500_000_000_000 + off)) == [2, 2, 3]
  expect [-1, 0, 1].map(off => rounded(3_500_000_000_000 + off)) == [3, 4, 4]
}

test "whole microdaltons are left as they are" (mass: Int) {
  expect from_microdaltons(mass).rounded() == mass
}

// The rest send long masses through the server.

const peptide = "a,1,1,10,LVNELTEFAK,0,1162623389"

test "a long mass is rounded in its row, but not in its file" with scenarios {
  with_server(() => {
    (ann, upload) = (sign_up("ann"), observing("1162.62000049 500.123456789"))
    expect rows_for(ann, "gel", upload) == ["{peptide},1,1162620000,-3389,-2.915"]
    expect ann.get("/digests/gel/masses").body == upload.masses
  })
}

test "rows are in order of their rounded masses, and each mass keeps its own" with scenarios {
  with_server(() => {
    ann = sign_up("ann")
    expect rows_for(ann, "halves", observing("1162.6233885 1162.6233895 1162.623388500000001")) == [
      "{peptide},1,1162623388,-1,-0.001",
      "{peptide},3,1162623389,0,0.000",
      "{peptide},2,1162623390,1,0.001",
    ]
    expect rows_for(ann, "ties", observing("1162.6230004 1162.623 1162.6229996"))
      == [1, 2, 3].map(number => "{peptide},{number},1162623000,-389,-0.335")
    expect rows_for(ann, "spellings", observing("1.16262000049e3 1162.62000049000000000000"))
      == [1, 2].map(number => "{peptide},{number},1162620000,-3389,-2.915")
  })
}

test "a long mass matches a modified peptide's MH+" with scenarios {
  upload = one_protein("YICDNQDTISSK", "1443.6419677734375", alkylated)
  with_server(() => {
    expect rows_for(sign_up("ann"), "gel", upload)
      == ["a,1,1,12,YICDNQDTISSK,0,1385613295,1,1443641968,-67,-0.046,1xC+57.021464,1443642035"]
  })
}

test "a match is decided on the mass as it's written" with scenarios {
  with_server(() => {
    ann = sign_up("ann")
    upload = TestUpload { ..observing("1162.6233891 1162.623389"), tolerance_ppm: "0" }
    expect rows_for(ann, "exact", upload) == ["{peptide},2,1162623389,0,0.000"]

    // 20 ppm is 23,252.46778 microdaltons, so the first is too far, though it rounds to 23,252.
    masses = "1162.646641467780001 1162.64664146778"
    expect rows_for(ann, "out", TestUpload { ..observing(masses), tolerance_ppm: "20" })
      == ["{peptide},2,1162646641,23252,20.000"]

    // 3 ppm is 3,487.870167, so the first is within it, though it rounds to the second.
    expect rows_for(ann, "in", TestUpload {
      ..observing("1162.626876870167 1162.626877"),
      tolerance_ppm: "3",
    }) == ["{peptide},1,1162626877,3488,3.000"]
  })
}

test "a list in NumPy's default format is searched" with scenarios {
  masses = "1.163630699999999933e+03 8.425094000000000278e+02"
  with_server(() => {
    expect rows_for(sign_up("ann"), "gel", one_protein("VATVSLPR", masses, [("ion", "MH+")]))
      == ["a,1,1,8,VATVSLPR,0,841502152,2,842509400,-28,-0.033,,842509428"]
  })
}

test "the eighteenth decimal can decide a match, or how a mass is rounded" with scenarios {
  with_server(() => {
    ann = sign_up("ann")
    masses = "1162.623389000000000001 1162.623388999999999999 1162.62338900000000000000"
    expect rows_for(ann, "exact", TestUpload { ..observing(masses), tolerance_ppm: "0" })
      == ["{peptide},3,1162623389,0,0.000"]
    expect rows_for(ann, "halves", observing("1162.623388500000000001 1162.6233885"))
      == ["{peptide},2,1162623388,-1,-0.001", "{peptide},1,1162623389,0,0.000"]
  })
}
