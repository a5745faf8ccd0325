test "applicants are grouped by farm" {
  text = "farm,status,parcel,notes\r\nOak,applicant,1,\r\nOak, Protected ,2,old\r\n,,,\r\n,applicant,3,\r\nOak ,applicant, 4,\r\n"
  expect Roll.read(text) == Roll {
    protected: ["2"],
    applications: [
      Application { farm: "Oak", parcels: ["1", "4"] },
      Application { farm: "3", parcels: ["3"] },
    ],
  }
}

test "the farm column may be left out" {
  expect Roll.read("\u{feff}parcel,status\n007,applicant\n").applications
    == [Application { farm: "007", parcels: ["007"] }]
}

test "a doubtful roll is refused" {
  text = each(
    "parcel,status\n1,protected\n1,applicant\n",
    "parcel,status\n1,preserved\n",
    "parcel,status\n ,protected\n",
    "parcel\n1\n",
    "parcel,status\n\"1,protected\n",
  )
  expect Roll.read(text) fails BadRoll { .. }
}
