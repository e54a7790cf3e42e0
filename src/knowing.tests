// Checks which child gets to know, in whole games.
import ./players { type_lines }
import ./transcript { read_scenes }

fn repeated(line: Str, times: Int) -> Text { List.filled(times, "{line}").join(", ") }

test "Otto does the same, whatever Mabel thinks of her father" {
  (twentieth, mabel_trust) = each(("l n", "Trust 10/10"), ("l y", "Trust 8/10"))
  printed = type_lines(20, "{repeated("l n", 19)}, {twentieth}, {repeated("l n", 28)}")
  scenes = read_scenes(printed)
  expect scenes[30].name == "Mabel" and scenes[30].status().ends_with(mabel_trust)

  chestnuts = scenes[35]
  expect chestnuts.name == "Otto" and chestnuts.label == "the chestnuts (lap 3)"
  expect chestnuts.has_look() and not chestnuts.says("I know")
  expect printed.has("=== The home straight: Mabel ===")
  expect printed.has("Otto: 0 yards banked, 315 lost, trust 10/10")
}

test "Otto wins a tie with Winnie, though she's the more trusting" {
  expect type_lines(213, repeated("l y", 37)).has("=== The home straight: Otto ===")
}

test "the most confident gets to know, though she's the youngest and the least trusting" {
  expect type_lines(14, repeated("l y", 33)).has("=== The home straight: Winnie ===")
}
