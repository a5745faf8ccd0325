test "applicants are grouped by farm" {
  text = "farm,status,parcel,notes\r\nOak,applicant,1,\r\nOak, Protected ,2,old\r\n,,,\r\n,applicant,3,\r\nOak ,applicant, 4,\r\n"
  expect Roll.read(text) == Roll {
    protected: ["2"],
    applications: [
      Application { farm: "Oak", parcels: ["1", "4"] },
      Application { farm: "3", parcels: ["3"] },
    ],
  }
}

test "the farm column may be left out" {
  expect Roll.read("\u{feff}parcel,status\n007,applicant\n").applications
    == [Application { farm: "007", parcels: ["007"] }]
}

test "a road is neither protected nor part of a farm" {
  board = Roll.read("parcel,status,farm\n1,applicant,Oak\n2, Road ,Oak\n3,protected,\n")
  expect board.roads == ["2"] and board.parcels() == ["3", "1"]
}

test "a doubtful roll is refused" {
  text = each(
    "parcel,status\n1,protected\n1,applicant\n",
    "parcel,status\n1,road\n1,protected\n",
    "parcel,status\n1,preserved\n",
    "parcel,status\n ,protected\n",
    "parcel\n1\n",
    "parcel\n",
    "",
    "parcel,status\n\"1,protected\n",
  )
  expect Roll.read(text) fails BadRoll { .. }
}

fn parcels_by_farm(text: Str) -> List<List<Text>> {
  Roll.read(text).applications.map(application => application.parcels)
}

test "a parcel with no farm isn't put in a farm that's named like its id" {
  expect parcels_by_farm("parcel,status,farm\n12,applicant,\n40,applicant,12\n") == [["12"], ["40"]]
}

test "a farm isn't split by a capital letter" {
  text = each(
    "parcel,status,Farm\n1,applicant,Oak\n2,applicant,Oak\n",
    "parcel,status,farm\n1,applicant,Oak\n2,applicant,OAK\n",
  )
  expect parcels_by_farm(text) == [["1", "2"]]
}

// Each list has the ways that one name may be typed. The first is no name, and two are parcels'
// ids.
const spellings: List<List<Text>> = [
  ["", " "],
  ["0", " 0"],
  ["1"],
  ["Oak", "OAK", "oak\u{a0}"],
  ["Caf\u{e9}", "Cafe\u{301}"],
  ["Cafe"],
]

type Farm = Int where 0 <= it < 6

test "two parcels are in one application just if both name the same farm" (rows: List<(Farm, u8)>) {
  var text = each("parcel,status,farm,x,X\n", "Parcel, STATUS , Farm ,,\n")
  for parcel, (farm, way) in rows {
    text.add("{parcel},applicant,{spellings[farm][Int(way) % spellings[farm].size]},,\n")
  }

  found = parcels_by_farm(text)
  expect found.sum(parcels => parcels.size) == rows.size
  for a, (first, _) in rows {
    for b, (second, _) in rows {
      expect found.any(parcels => parcels.has("{a}") and parcels.has("{b}"))
        == (a == b or (first == second and first != 0))
    }
  }
}
