// Data that earlier versions saved still opens, and means what it did. Each section has a folder in
// test/.
import server/scenarios { TestClient }
import ../main { with_stopped_server }
import ./failed_controls { both_held }
import ./layers { one_bed, two_beds }
import ./helpers {
  accept, as_shown, beds_in_log, checks_in, decide, digging_limits, drawing, drawing_in,
  grades_in_log, limits, log_in, log_spans, new_interval, new_reference, restart,
  restart_with_admin, retests_in, retire, send_batch, upload,
}

fn with_old_data(files: [(Str, [u8])], scenario: fn(TestClient)) {
  with_stopped_server(files, () => {
    // Tests use a faster hash, so none of the saved passwords match.
    admin = restart_with_admin("new-admin")
    expect admin.put("/accounts/lab/password", `{"password":"lab password"}`).status() == 204
    scenario(admin)
  })
}

// ## From when a passing blank ended a failed reference's hold

// The last build with that rule wrote these files. They have the accounts admin and lab, the usual
// limits and materials, and five batches, each from its own hole of the same name. ACCEPTED,
// REPORTED, CANCELED and AT-LAB are at those stages, with SAND 0, 60, 60, SAND 0, ORE 90. MIXED was
// accepted with ORE 36, 24, SAND 0, 25, null, SAND 0, 26, SAND 1. Every interval is 100 cm.
const old_holds: [(Str, [u8])] = embed "../../test/old-holds/"

test "a batch that was accepted under the old rule stays as it was decided" with scenarios {
  with_old_data(old_holds, admin => {
    report = admin.get("/batches/ACCEPTED/report")
    expect checks_in(admin, "ACCEPTED") == "passed passed passed passed failed"
    expect retests_in(report) == ""
    expect drawing_in(report) == "0 to 200 at 60.00, open below (200, 0, 0.00)"
    expect admin.get("/holes/ACCEPTED/layers").body == report.json_at("holes.0")

    expect checks_in(admin, "MIXED") == "failed held passed passed no_result passed held failed"
    expect retests_in(admin.get("/batches/MIXED/report"))
      == "0002 held by 0001, 0005 no_result, 0007 held by 0008"
    expect grades_in_log(admin, "MIXED") == "retest 25.00 retest retest"
  })
}

test "a batch that was accepted under the old rule shows its failed control" with scenarios {
  with_old_data(old_holds, admin => {
    report = admin.get("/batches/ACCEPTED/report")
    expect retests_in(report) == ""
    expect drawing_in(report) == "0 to 200 at 60.00, open below (200, 0, 0.00)"
    expect report.json_at("failed_controls")
      == `[{"code":"ACCEPTED-0005","material":"ORE","measured":90.00}]`
  })
}

test "a rock that was accepted under the old rule can be renamed, but not moved" with scenarios {
  with_old_data(old_holds, admin => {
    path = "/holes/ACCEPTED/intervals/0"
    expect admin.put(path, new_interval(0, 90, "chert")).text_at("error") == "already_accepted"
    expect admin.put(path, new_interval(0, 100, "chert")).status() == 204
    expect beds_in_log(admin, "ACCEPTED").starts_with("0-100 chert, 100-200 ")
    expect grades_in_log(admin, "ACCEPTED") == "60.00 60.00"
  })
}

test "a hole with grades from the old rule can still be logged, sent and accepted" with scenarios {
  with_old_data(old_holds, admin => {
    expect log_spans(admin, "ACCEPTED", [(200, 300)]).status() == 201
    expect send_batch(admin, "B2", "SAND ACCEPTED@200 ORE").status() == 201
    expect upload(log_in("lab"), "B2", "0 30 30").status() == 204
    expect drawing_in(accept(admin, "B2")) == "0 to 300 at 50.00, open below (300, 0, 0.00)"

    restart()
    expect grades_in_log(admin, "ACCEPTED") == "60.00 60.00 30.00"
    expect retests_in(admin.get("/batches/ACCEPTED/report")) == ""
  })
}

test "an old batch that wasn't accepted goes by the new rule" with scenarios {
  with_old_data(old_holds, admin => {
    expect decide(admin, "REPORTED") == both_held
    expect upload(log_in("lab"), "AT-LAB", "0 60 60 0 90").status() == 204
    expect decide(admin, "AT-LAB") == both_held
    expect checks_in(admin, "CANCELED") == both_held.checks
  })
}

// ## From before the limits on waste and partings

// The last build without those two limits wrote these files. They have the usual limits, and a hole
// KH-1 with 150 at 30, 5 at 19.9 and 150 at 30 from 1,000 cm down, accepted in a batch B1.
const old_limits: [(Str, [u8])] = embed "../../test/old-limits/"

test "limits that were saved before open with the new two unset" with scenarios {
  with_old_data(old_limits, admin => {
    expect admin.get("/limits").body == limits
    expect drawing(admin.get("/holes/KH-1/layers").body) == two_beds
    expect drawing_in(admin.get("/batches/B1/report")) == two_beds

    expect admin.put("/limits", digging_limits).status() == 200
    expect admin.get("/holes/KH-1/layers").body == one_bed
    expect admin.get("/batches/B1/report").json_at("holes.0") == one_bed
  })
}

// ## From when a reference could have any tolerance

// The last build that took any tolerance wrote these files. They have the usual limits and
// materials, and a reference TYPO of 30 ± 50. KH-1 has 0-100 marl, 100-110 phosphate and 110-300
// clay, and B1 was accepted with SAND 0, the marl at 60, TYPO 75 and ORE 75.
const old_reference: [(Str, [u8])] = embed "../../test/old-reference/"

test "a saved reference that zero would pass stays, and so do its batch's grades" with scenarios {
  with_old_data(old_reference, admin => {
    typo = new_reference("TYPO", "30.00", "50.00")
    for is_retired in [false, true] {
      if is_retired { expect retire(admin, "TYPO").status() == 204 }
      expect admin.get("/materials").json_at("items.2") == as_shown(typo, is_retired)
      expect checks_in(admin, "B1") == "passed passed passed failed"
      expect grades_in_log(admin) == "60.00 unsampled unsampled"
    }
  })
}
