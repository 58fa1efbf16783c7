import json

fn patch_text(base: Str, target: Str) -> Text { json.encode(between(base, target)) }

expect patch_text("same", "same") == "[]"
expect patch_text("", "new") == `[[0,0,"new"]]`
expect patch_text("old", "") == `[[0,3,""]]`

test "only the characters that changed are sent" {
  base = "Unplug the fan.\nFit a 2 uF capacitor, and then oil both of the bearings.\nTest it.\n"
  target = base.replace("2 uF", "4 uF").replace("bearings", "bushings")
  expect patch_text(base, target) == `[[22,1,"4"],[41,3,"ush"]]`
}

test "changes that are close together make one hunk" {
  expect patch_text("use 110 V at 60 Hz", "use 220 V at 50 Hz") == `[[4,10,"220 V at 5"]]`
}

test "a character is never cut in two" { expect patch_text("cañón", "cañán") == `[[4,2,"á"]]` }

test "a patch that doesn't fit its base is refused" {
  expect apply("abc", [(1, 2, "x")]) == "ax"
  expect apply("abc", [(1, 3, "x")]) is none
  expect apply("abc", [(2, 0, ""), (2, 0, "")]) is none
  expect apply("abc", [(1 << 56, 1 << 56, "")]) is none
  expect apply("ñ", [(1, 1, "")]) is none
}

table Word | text: Str {
  fan      | "fan"
  long     | "transformador"
  space    | " "
  line     | "\n"
  dos_line | "\r\n"
  tilde    | "ñ"
  accent   | "\u{301}"
  wrench   | "🔧"
  quote    | "\""
}

test "a patch gives the target" (before: List<Word>, shared: List<Word>, after: List<Word>) {
  base = (before + shared + after).map(word => word.text).join("")
  target = (after + shared + before).map(word => word.text).join("")
  expect apply(base, between(base, target)) == target
}

test "a patch gives the target, whatever the texts" (base: Text, target: Text) {
  expect apply(base, between(base, target)) == target
}

test "wrong proposals still give the target" (base: Text, target: Text, proposed: List<Change>) {
  expect apply(base, from_changes(base, target, proposed)) == target
}
