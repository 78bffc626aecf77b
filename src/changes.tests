import codec

const noon = Moment.from_seconds(43_200)

fn expect_logged_as(change: Change, hex: Str) {
  expect codec.hex(bytes.encode(change)) == hex
  expect bytes.try_decode<Change>(codec.from_hex(hex) else panic("that's hex")) == change
}

// A log that a crash leaves behind may be read by another build, so these bytes mustn't change.
test "each action is logged in the bytes that earlier builds wrote" {
  logged: List<(Action, Text)> = [
    (:add("depth", "500", none), "c24d2945646570746843353030"),
    (:add("depth", "500", noon + 1h), "c3cb7d456465707468433530301c00547fe50a"),
    (:pull(7, noon - 1s), "c2502d071cc06ddc0e0a"),
    (try_the_next, "c1539100"),
    (:resume_after(57), "c118561839"),
    (:withdraw(7), "c1399c07"),
    (:amend(7, "900"), "c2262e0743393030"),
    (:expire, "c06718"),
  ]

  for (action, hex) in logged {
    change = Change { buoy: "argo", action, at: noon }
    expect_logged_as(change, "83de41ad429bea446172676f1c00b0eb0e0a{hex}")
  }
}

test "a buoy's pull is still read if it was logged with no time" {
  expect_logged_as(
    Change { buoy: "argo", action: :pull(7, none) },
    "83de41ad429bea446172676fe0c1539107",
  )
}
