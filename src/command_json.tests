// What the command prints with --json.
import json
import server/scenarios { run_command }
import ./command { run_on, run_on_miller }
import ./history { History }
import ./lease { Lease }
import ./main { with_tool }
import ./samples {
  conflicting_lease, date, half_conflicting_lease, idle_finding, idle_lease, miller_json,
  missed_month_lease, ratified_conflict_lease, redrilled_lease, renewed_lease, south_found_held,
  south_found_lapsed, south_ratified,
}

test "--json prints the same history that the library returns" with scenarios {
  with_tool(() => {
    printed = run_command("in --as-of 2026-12-31 --json")
    history = json.decode_strict<History>(printed.stdout)
    expect printed.exit_code == 1
      and history == History.of(Lease.from_json(miller_json), history.as_of)
    expect printed.stdout.contains(`"next_lapse": "2027-05-10"`)
  })
}

test "--on and --json give the same next lapse, until the tract has lapsed" with scenarios {
  with_tool(() => {
    lease = missed_month_lease()
    one_day = run_on(lease, "--as-of 2021-06-30 --on 2021-03-01")
    expect one_day.stdout.lines()[1] == "Next date it could lapse: 2021-07-01"

    held = json.parse(run_on(lease, "--as-of 2021-06-30 --json").stdout)
    expect held.at("next_lapse").text() == "2021-07-01"
    expect held.at("tracts").item(0).at("next_lapse").text() == "2021-07-01"
    expect held.at("tracts").item(0).at("close_call").text() == "2021-01-31"
    expect not run_on(lease, "--as-of 2021-07-31 --json").stdout.contains("next_lapse")
  })
}

test "--json gives earlier lapses and close calls, and what settled them" with scenarios {
  with_tool(() => {
    printed = run_on_miller(
      [south_ratified("2026-11-15")],
      [south_found_held(), south_found_lapsed("2026-11-01")],
      " --json",
    )
    history = json.parse(printed.stdout)
    south = history.at("tracts").item(1)
    expect json.pretty(south.at("close_calls").json())
      == json.pretty(`[{"from":"2025-05-01","through":"2025-05-30","cleared_by":"F-1"}]`)
    lapse = south.at("earlier_lapses").item(0)
    expect ["date", "accepted_by", "revived_on", "revived_by"].map(key => "{lapse.at(key).text()}")
      == ["2025-05-31", "F-2", "2026-11-15", "R-1"]
    expect south.at("periods").item(3).at("basis").text() == "ratification"
    expect printed.stdout.contains(`"close_calls": []`)
      and printed.stdout.contains(`"earlier_lapses": []`)
  })
}

test "a name can't control the terminal through --json" with scenarios {
  with_tool(() => {
    // U+009B begins an escape sequence, and U+202E prints the rest of its line backward.
    hostile = miller_json.replace("South", `S\u009b2J\u202e`)
    output = run_command("- --as-of 2026-12-31 --json", input: hostile).stdout
    expect output.contains(`"name": "S\u009b2J\u202e"`)
  })
}

// Each tract's conflicts in the JSON, and then what's set aside.
fn conflicts(lease: Lease, as_of: Str = "2022-01-31") -> List<Text> {
  history = json.parse(run_on(lease, "--as-of {as_of} --json").stdout)
  var lines = List<Text>()
  for tract in history.at("tracts").items() {
    for id in tract.at("conflicts").items() {
      lines.push("{id.text()} on {tract.at("name").text()}")
    }
  }

  for aside in history.at("set_aside").items() {
    lines.push("{aside.at("record").text()} {aside.at("reason").text()}")
  }

  lines
}

test "--json gives each tract's conflicts, and sets aside a finding that has none" with scenarios {
  with_tool(() => {
    expect conflicts(conflicting_lease()) == ["F-1 on A"]
    expect conflicts(half_conflicting_lease(), "2021-06-30") == ["F on A"]
    expect conflicts(ratified_conflict_lease(signed: "2022-02-01"))
      == ["F-1 on A", "A/2022-01-01 after_as_of"]
    expect conflicts(ratified_conflict_lease(signed: "2022-01-25")) == ["F-1 no_match"]
  })
}

test "--json gives the date to pay by, and exits with 5" with scenarios {
  as_of = each("2022-01-01", "2022-01-31", "2022-03-02")
  with_tool(() => {
    encoded = run_on(idle_lease(), "--as-of {as_of} --json")
    history = json.parse(encoded.stdout)
    expect encoded.exit_code == 5
    expect history.at("tracts").item(0).at("lapse").at("pay_by").text() == "2022-03-02"
  })
}

test "--json gives no next lapse for a lapse that a newer record reopens" with scenarios {
  (lease, as_of) = each(
    (redrilled_lease(), "2022-01-20"),
    (redrilled_lease(), "2022-03-02"),
    (renewed_lease("2022-01-20", from: "2022-01-20"), "2022-01-31"),
  )
  with_tool(() => {
    printed = run_on(Lease { ..lease, findings: [idle_finding()] }, "--as-of {as_of} --json")
    expect printed.exit_code == 1 and not printed.stdout.contains("next_lapse")
  })
}
