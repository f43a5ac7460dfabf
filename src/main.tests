// These tests run the real main on a simulated machine.
import json
import server/scenarios { CommandResult, run_command, start_command, write_file }
import ./testing/samples {
  alder, alder_json, birch_json, canal_json, cedar_json, elm_json, fir_json, kept_json, lagging,
  leading, mill_rows, oak_json, pine_json, present_json, quarry_rows, quick_tanner_rows,
  replace_in_approach, rowan_json, short_cedar_json, tanner_rows, with_arrow,
}

const alder_report: Str = embed "../examples/alder.txt"

fn with_tool(scene: fn()) {
  scenarios.run(main, autostart: false, files: [("alder.json", alder_json)], scene)
}

test "the example is timed, from a file or from standard input" with scenarios {
  with_tool(() => {
    expect run_command("alder.json") == CommandResult { stdout: alder_report }
    expect run_command("-", input: alder_json) == CommandResult { stdout: alder_report }
  })
}

test "the options steer the choice of cycle" with scenarios {
  with_tool(() => {
    expect run_command("alder.json --extra-delay 0").stdout.contains("\nCycle            97 s\n")
    expect run_command("alder.json --min-cycle 90 --max-cycle 90").stdout
      .contains("\nCycle            90 s\n")
  })
}

const rowan_baseline: Str = embed "golden/rowan-baseline.txt"
const rowan_extra_delay: Str = embed "golden/rowan-extra-delay.txt"

test "extra delay buys wider bands than the baseline's, on a metric avenue" with scenarios {
  with_tool(() => {
    expect run_command("- --max-cycle 90 --extra-delay 0", input: rowan_json())
      == CommandResult { stdout: rowan_baseline }

    write_file("avenue.json", rowan_json())
    expect run_command("avenue.json --max-cycle 90 --extra-delay 25")
      == CommandResult { stdout: rowan_extra_delay }
  })
}

test "a cycle too short for the pedestrians ends with 1, and prints no plan" with scenarios {
  with_tool(() => {
    expect run_command("alder.json --max-cycle 86") == CommandResult {
      exit_code: 1,
      stderr: "greenwave: Market Street needs a cycle of 87 s for its pedestrian and clearance times, but --max-cycle is 86\n",
    }
  })
}

test "a wrong option, or input that can't be read, ends with 2" with scenarios {
  with_tool(() => {
    expect run_command("alder.json --min-cycle 151").exit_code == 2
    expect run_command("alder.json --extra-delay -1").exit_code == 2
    expect run_command("x")
      == CommandResult { exit_code: 2, stderr: "greenwave: \"x\": no such file or folder\n" }
    expect run_command("-", input: "\{}")
      == CommandResult { exit_code: 2, stderr: "greenwave: \"name\": is needed\n" }
  })
}

test "a reader that goes away, as head does, ends the tool with 141" with scenarios {
  with_tool(() => {
    process = start_command("alder.json")
    process.close_output()
    expect process.wait_for_exit(1m) == 141
  })
}

const birch_slow_wave: Str = embed "golden/birch-slow-wave.txt"
const birch_fast_block: Str = embed "golden/birch-fast-block.txt"
const birch_equal_speeds: Str = embed "golden/birch-equal-speeds.txt"
const canal_report: Str = embed "golden/canal.txt"

test "a wave of 25 mph keeps the yellows for drivers at 45" with scenarios {
  with_tool(() => {
    input = birch_json(`"speed": 45, "wave_speed": 25,`)
    expect run_command("- --min-cycle 60 --max-cycle 60", input: input)
      == CommandResult { stdout: birch_slow_wave }
  })
}

test "a block's wave takes its own wave_speed, or the lower of its speed and the avenue's wave"
    with scenarios {
  with_tool(() => {
    expect run_command("- --min-cycle 60 --max-cycle 70", input: canal_json())
      == CommandResult { stdout: canal_report }
  })
}

test "a fast block's wave may run above the avenue's speed" with scenarios {
  with_tool(() => {
    input = birch_json(`"speed": 35,`, quarry: `"distance": 1600, "speed": 50, "wave_speed": 40,`)
    expect run_command("- --min-cycle 55 --max-cycle 65", input: input)
      == CommandResult { stdout: birch_fast_block }
  })
}

test "a wave_speed that equals the speed gives the same report as none" with scenarios {
  with_tool(() => {
    equal =
      birch_json(`"speed": 45, "wave_speed": 45,`, quarry: `"distance": 1100, "wave_speed": 45,`)
    for input in [equal, birch_json(`"speed": 45,`)] {
      expect run_command("- --min-cycle 60 --max-cycle 60", input: input)
        == CommandResult { stdout: birch_equal_speeds }
    }
  })
}

fn refusal(message: Str) -> CommandResult {
  CommandResult { exit_code: 2, stderr: "greenwave: {message}\n" }
}

test "a wrong wave_speed on the avenue ends with 2, and prints no plan" with scenarios {
  with_tool(() => {
    expect run_command("-", input: birch_json(`"speed": 45, "wave_speed": 46,`))
      == refusal("wave_speed can't be above the avenue's speed of 45 mph")
    expect run_command("-", input: birch_json(`"speed": 45, "wave_speed": 0,`))
      == refusal(`"wave_speed": must be 1 to 200`)
  })
}

test "a wrong wave_speed on an intersection ends with 2, and names it" with scenarios {
  with_tool(() => {
    speeds = `"speed": 45, "wave_speed": 25,`
    too_fast = `"distance": 1100, "speed": 30, "wave_speed": 31,`
    expect run_command("-", input: birch_json(speeds, quarry: too_fast))
      == refusal("Quarry Road: wave_speed can't be above its block's speed of 30 mph")
    expect run_command("-", input: birch_json(speeds, mill: `"wave_speed": 25,`)) == refusal(
      "Mill Street: the first intersection takes no wave_speed, since none comes before it"
    )
  })
}

test "a mistake in a present timing ends with 2, and names the intersection" with scenarios {
  with_tool(() => {
    mill = present_json(0, "1 8 4 3, 2 30 4 2 11, 6 44 4 2 11, 4 24 3 2 14, 8 25 3 2 14")
    expect run_command("-", input: cedar_json(mill))
      == refusal("Mill Street: present gives the avenue 51 s in ring 1, but 50 s in ring 2")
  })
}

const cedar_shortfalls: Str = embed "golden/cedar-shortfalls.txt"
const cedar_mixed_cycles: Str = embed "golden/cedar-mixed-cycles.txt"

test "a present timing is scored, with its shortfalls and its bands" with scenarios {
  with_tool(() => {
    expect run_command("- --min-cycle 70 --max-cycle 80", input: short_cedar_json())
      == CommandResult { stdout: cedar_shortfalls }
  })
}

test "present cycles that differ have no bands" with scenarios {
  with_tool(() => {
    input = cedar_json(
      present_json(0, mill_rows),
      present_json(33, quarry_rows),
      present_json(10, quick_tanner_rows),
    )
    expect run_command("- --min-cycle 80 --max-cycle 80", input: input)
      == CommandResult { stdout: cedar_mixed_cycles }
  })
}

const cedar_one_kept: Str = embed "golden/cedar-one-kept.txt"
const cedar_two_kept: Str = embed "../examples/cedar.txt"
const cedar_no_bands: Str = embed "golden/cedar-no-bands.txt"
const cedar_narrow_band: Str = embed "golden/cedar-narrow-band.txt"
const cedar_uneven_yellows: Str = embed "golden/cedar-kept-uneven-yellows.txt"

test "a kept controller keeps its times, even those that overload an approach" with scenarios {
  with_tool(() => {
    quarry = kept_json(33, quarry_rows.replace("5 9 4 3, 6 27", "5 5 4 3, 6 31"))
    expect run_command("-", input: cedar_json(quarry: quarry))
      == CommandResult { stdout: cedar_one_kept }
  })
}

test "a controller between two kept ones gets the best bands that they allow" with scenarios {
  with_tool(() => {
    input = cedar_json(
      kept_json(12, mill_rows),
      present_json(33, quarry_rows),
      kept_json(39, tanner_rows),
    )
    options = each("", "--min-cycle 80 --max-cycle 80")
    expect run_command("- {options}", input: input) == CommandResult { stdout: cedar_two_kept }
  })
}

test "kept controllers may leave no band at all" with scenarios {
  with_tool(() => {
    tanner = kept_json(0, "2 30 4 1 9, 6 30 4 1 9, 4 40 3 2 14, 8 40 3 2 14")
    expect run_command("-", input: cedar_json("", kept_json(33, quarry_rows), tanner))
      == CommandResult { stdout: cedar_no_bands }
  })
}

test "where a band of 1 s shares a column with a yellow, the diagram shows the light"
    with scenarios {
  with_tool(() => {
    input = cedar_json(
      kept_json(12, mill_rows),
      present_json(33, quarry_rows),
      kept_json(28, tanner_rows),
    )
    expect run_command("-", input: input) == CommandResult { stdout: cedar_narrow_band }
  })
}

test "a one-way cross street's uneven yellows set no trap, and can be kept" with scenarios {
  with_tool(() => {
    input = cedar_json(kept_json(12, mill_rows.replace("4 24 3 2", "4 23 4 2")))
    expect run_command("-", input: input) == CommandResult { stdout: cedar_uneven_yellows }
  })
}

fn no_plan(message: Str) -> CommandResult { CommandResult { ..refusal(message), exit_code: 1 } }

test "a timing with a shortfall can't be kept" with scenarios {
  with_tool(() => {
    tanner = kept_json(39, tanner_rows.replace("4 26 3 2 14", "4 26 3 2 17"))
    expect run_command("-", input: cedar_json(present_json(12, mill_rows), "", tanner)) == no_plan(
      "Tanner Lane can't be kept with a shortfall: phase 4's walk is 9 s, but needs 10 s"
    )

    mill = kept_json(12, mill_rows.replace("1 8 4 3", "1 9 4 2 lagging"))
    expect run_command("-", input: cedar_json(mill)) == no_plan(
      "Mill Street can't be kept with a shortfall: phase 1's red is 2 s, but needs 3 s; phase 2 has a yellow trap"
    )
  })
}

test "the kept cycles have to agree, and be within the options" with scenarios {
  with_tool(() => {
    input = cedar_json(
      kept_json(12, mill_rows),
      kept_json(33, quarry_rows),
      kept_json(10, quick_tanner_rows),
    )
    expect run_command("-", input: input)
      == no_plan("the kept cycles differ: Mill Street runs 80 s, and Tanner Lane runs 60 s")

    tanner = kept_json(39, tanner_rows.replace(" 44 ", " 45 "))
    one_second_apart = cedar_json(kept_json(12, mill_rows), present_json(33, quarry_rows), tanner)
    expect run_command("-", input: one_second_apart)
      == no_plan("the kept cycles differ: Mill Street runs 80 s, and Tanner Lane runs 81 s")

    quarry = cedar_json(quarry: kept_json(33, quarry_rows))
    expect run_command("- --min-cycle 81", input: quarry)
      == no_plan("Quarry Road is kept with a cycle of 80 s, but --min-cycle is 81")
    expect run_command("- --max-cycle 79", input: quarry)
      == no_plan("Quarry Road is kept with a cycle of 80 s, but --max-cycle is 79")
  })
}

test "the other intersections need room in the kept cycle" with scenarios {
  with_tool(() => {
    // Without its arrow, Mill Street has room.
    source = cedar_json(tanner: kept_json(10, quick_tanner_rows))
    input = replace_in_approach(source, "Mill Street", :westbound, "protected", "permitted")
    expect run_command("-", input: input) == no_plan(
      "Quarry Road needs a cycle of 68 s for its pedestrian and clearance times, but the kept cycle is 60 s"
    )
  })
}

test "a mistake in the file comes before a timing that can't be kept" with scenarios {
  with_tool(() => {
    mill = kept_json(12, mill_rows.replace("1 8 4 3", "1 9 4 2"))
    expect run_command("-", input: cedar_json(mill, tanner: `"keep": true,`))
      == refusal("Tanner Lane: keep needs present, the timing to keep")
  })
}

test "an arrow that no sheet could run ends with 2, and names the intersection" with scenarios {
  with_tool(() => {
    arrow = `"left": 60, "left_lanes": 1, "left_turn": "protected"`
    protected =
      replace_in_approach(cedar_json(), "Quarry Road", :northbound, `"left_turn": "banned"`, arrow)
    expect run_command("-", input: with_arrow(protected, "Quarry Road", :northbound, leading))
      == refusal("Quarry Road: the northbound arrow can't be fixed, since it's on the cross street")
    expect run_command("-", input: with_arrow(cedar_json(), "Tanner Lane", :eastbound, leading))
      == refusal("Tanner Lane: the eastbound arrow needs a protected left turn")

    all_kept =
      cedar_json(kept_json(12, mill_rows), kept_json(33, quarry_rows), kept_json(39, tanner_rows))
    expect run_command("-", input: with_arrow(all_kept, "Quarry Road", :westbound, leading))
      == refusal(
        "Quarry Road: the westbound arrow is leading, but the kept timing runs it in the other order"
      )
  })
}

test "an arrow that would set a yellow trap, or has any other value, ends with 2" with scenarios {
  with_tool(() => {
    expect run_command("-", input: with_arrow(cedar_json(), "Mill Street", :westbound, lagging))
      == refusal(
        "Mill Street: the westbound arrow can't be lagging unless the eastbound left turn is protected or banned: it would set a yellow trap"
      )
    expect run_command("-", input: with_arrow(cedar_json(), "Mill Street", :westbound, `"late"`))
      == refusal(`"intersections[0].westbound.arrow": must be leading or lagging`)
  })
}

test "a kept arrow may lag against a permitted left turn if its times set no trap" with scenarios {
  with_tool(() => {
    // Phase 6's long yellow and red end its green along with phase 2's.
    safe = cedar_json(
      kept_json(12, "2 30 4 2 11, 1 5 4 3 lagging, 6 30 6 12 11, 4 27 3 2 14, 8 27 3 2 14")
    )
    report = run_command("-", input: safe).stdout
    expect report.contains("WB left arrow, lagging")
    expect run_command("-", input: with_arrow(safe, "Mill Street", :westbound, lagging))
      == CommandResult { stdout: report }

    trap = cedar_json(kept_json(12, mill_rows.replace("1 8 4 3", "1 8 4 3 lagging")))
    expect run_command("-", input: with_arrow(trap, "Mill Street", :westbound, lagging))
      == no_plan("Mill Street can't be kept with a shortfall: phase 2 has a yellow trap")
  })
}

const cedar_both_lead: Str = embed "golden/cedar-both-lead.txt"
const cedar_one_lags: Str = embed "golden/cedar-one-lags.txt"
const cedar_fixed_arrows: Str = embed "golden/cedar-fixed-arrows.txt"
const cedar_arrow_beside_kept: Str = embed "golden/cedar-arrow-beside-kept.txt"
const cedar_no_bands_lagging: Str = embed "golden/cedar-no-bands-lagging.txt"

fn with_quarry_leading(source: Str) -> Text {
  one_fixed = with_arrow(source, "Quarry Road", :eastbound, leading)
  with_arrow(one_fixed, "Quarry Road", :westbound, leading)
}

// Mill Street's eastbound left turn is banned, so that its westbound arrow can be fixed to lag.
fn with_mill_lagging(source: Str) -> Text {
  (permitted, banned) = (`"left": 43, "left_lanes": 1`, `"left_turn": "banned"`)
  safe = replace_in_approach(source, "Mill Street", :eastbound, permitted, banned)
  with_arrow(safe, "Mill Street", :westbound, lagging)
}

test "arrows that are fixed to lead do, though the bands are narrower" with scenarios {
  with_tool(() => {
    expect run_command("- --min-cycle 84 --max-cycle 84", input: with_quarry_leading(cedar_json()))
      == CommandResult { stdout: cedar_both_lead }
  })
}

test "an arrow that's fixed to lag leaves the oncoming one free" with scenarios {
  with_tool(() => {
    input = with_arrow(cedar_json(), "Quarry Road", :eastbound, lagging)
    expect run_command("- --min-cycle 90 --max-cycle 90", input: input)
      == CommandResult { stdout: cedar_one_lags }
  })
}

test "the cycle is chosen from the bands that the fixed arrows allow" with scenarios {
  with_tool(() => {
    longer = cedar_json().replace("1300", "2000").replace("950", "1800")
    expect run_command("- --max-cycle 100", input: with_mill_lagging(with_quarry_leading(longer)))
      == CommandResult { stdout: cedar_fixed_arrows }
  })
}

test "a present timing is scored as entered, though the plan follows its arrow" with scenarios {
  with_tool(() => {
    input = cedar_json(
      kept_json(12, mill_rows),
      present_json(33, quarry_rows),
      kept_json(39, tanner_rows),
    )
    expect run_command("-", input: with_arrow(input, "Quarry Road", :westbound, leading))
      == CommandResult { stdout: cedar_arrow_beside_kept }
  })
}

test "an arrow that's fixed to lag does, even with no band at all" with scenarios {
  with_tool(() => {
    tanner = kept_json(0, "2 30 4 1 9, 6 30 4 1 9, 4 40 3 2 14, 8 40 3 2 14")
    source = cedar_json("", kept_json(33, quarry_rows), tanner)
    input = with_arrow(source, "Quarry Road", :westbound, lagging)
    expect run_command("-", input: with_mill_lagging(input))
      == CommandResult { stdout: cedar_no_bands_lagging }
  })
}

const elm_report: Str = embed "golden/elm.txt"
const elm_just_usable: Str = embed "golden/elm-just-usable.txt"
const oak_report: Str = embed "golden/oak.txt"
const fir_lighter_usable: Str = embed "golden/fir-lighter-usable.txt"
const fir_busier_usable: Str = embed "golden/fir-busier-usable.txt"

test "one usable band beats two that aren't" with scenarios {
  with_tool(() => {
    expect run_command("-", input: elm_json()) == CommandResult { stdout: elm_report }
  })
}

test "two bands of 5 s are usable, and beat a wide one on its own" with scenarios {
  with_tool(() => {
    expect run_command("- --min-cycle 100 --max-cycle 104", input: elm_json())
      == CommandResult { stdout: elm_just_usable }
  })
}

test "a one-way band goes to the busier direction, though the other's would be wider"
    with scenarios {
  with_tool(() => {
    expect run_command("- --min-cycle 120 --max-cycle 120", input: oak_json())
      == CommandResult { stdout: oak_report }
  })
}

test "the lighter direction gets a usable band if kept controllers allow the busier none"
    with scenarios {
  with_tool(() => {
    input = fir_json([780, 420, 520], [1100, 1500], mill: (26, 21), tanner: (50, 31))
    expect run_command("-", input: input) == CommandResult { stdout: fir_lighter_usable }
  })
}

test "a band under 5 s is still printed and drawn beside a usable one" with scenarios {
  with_tool(() => {
    input = fir_json([750, 620, 780], [600, 1450], mill: (36, 21), tanner: (11, 21))
    expect run_command("-", input: input) == CommandResult { stdout: fir_busier_usable }
  })
}

const market_alone: Str = embed "golden/market-alone.txt"

test "a lone signal gets the baseline, whatever delay is allowed" with scenarios {
  with_tool(() => {
    var road = alder()
    road.intersections = [avenue.Intersection { ..road.intersections[1], distance: none }]
    options = each("", "--extra-delay 0", "--extra-delay 100")
    expect run_command("- {options}", input: json.encode(road))
      == CommandResult { stdout: market_alone }
  })
}

test "two intersections with one name end with 2, and the message gives it" with scenarios {
  with_tool(() => {
    copied = alder_json
      .replace("Station Road", "Market Street")
      .replace(`"through": 740`, `"through": 2600`)
    expect run_command("-", input: copied)
      == refusal("intersections 2 and 4 are both named Market Street")
  })
}

const pine_report: Str = embed "golden/pine.txt"

test "an avenue with a freeway's ramps gets its best centered bands" with scenarios {
  with_tool(() => {
    expect run_command("-", input: pine_json()) == CommandResult { stdout: pine_report }
  })
}
