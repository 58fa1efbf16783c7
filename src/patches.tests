import crc
import json
import random

fn patch_text(base: Str, target: Str) -> Text { json.encode(between(base, target)) }

expect patch_text("same", "same") == "[]"
expect patch_text("", "new") == `[[0,0,"new"]]`
expect patch_text("old", "") == `[[0,3,""]]`

test "only the characters that changed are sent" {
  base = "Unplug the fan.\nFit a 2 uF capacitor, and then oil both of the bearings.\nTest it.\n"
  target = base.replace("2 uF", "4 uF").replace("bearings", "bushings")
  expect patch_text(base, target) == `[[22,1,"4"],[41,3,"ush"]]`
}

test "changes that are close together make one hunk" {
  expect patch_text("use 110 V at 60 Hz", "use 220 V at 50 Hz") == `[[4,10,"220 V at 5"]]`
}

test "a character is never cut in two" { expect patch_text("cañón", "cañán") == `[[4,2,"á"]]` }

test "a patch that doesn't fit its base is refused" {
  expect apply("abc", [(1, 2, "x")]) == "ax"
  expect apply("abc", [(1, 3, "x")]) is none
  expect apply("abc", [(2, 0, ""), (2, 0, "")]) is none
  expect apply("abc", [(1 << 56, 1 << 56, "")]) is none
  expect apply("ñ", [(1, 1, "")]) is none
}

table Word | text: Str {
  fan      | "fan"
  long     | "transformador"
  space    | " "
  line     | "\n"
  dos_line | "\r\n"
  tilde    | "ñ"
  accent   | "\u{301}"
  wrench   | "🔧"
  quote    | "\""
}

test "a patch gives the target" (before: List<Word>, shared: List<Word>, after: List<Word>) {
  base = (before + shared + after).map(word => word.text).join("")
  target = (after + shared + before).map(word => word.text).join("")
  expect apply(base, between(base, target)) == target
}

test "a patch gives the target, whatever the texts" (base: Text, target: Text) {
  expect apply(base, between(base, target)) == target
}

test "wrong proposals still give the target" (base: Text, target: Text, proposed: List<Change>) {
  expect apply(base, from_changes(base, target, proposed)) == target
}

// ## Patches never change

table Alphabet | letters: Str {
  prose        | "aaeeiouñcdlmnrst     .,\n"
  one_line     | "abcdefgh  ."
  short_lines  | "ab\n"
  hex          | "0123456789abcdef"
  binary       | "01"
  cyrillic     | "абвгдежзиклмнопр"
  symbols      | "🔧電\u{301}\r\n\"_\t1"
}

fn scramble(edit rng: random.Rng, alphabet: Alphabet, count: Int) -> Text {
  letters = alphabet.letters.char_list()
  var text = ""
  for _ in 0..count { text.push_char(letters[rng.below(letters.size)]) }
  text
}

// Returns a text, and a patch that edits it in `count` places.
fn edited(edit rng: random.Rng, alphabet: Alphabet, count: Int) -> (Text, List<Hunk>) {
  var base = "", patch = List<Hunk>()
  for _ in 0..count {
    sizes = [20 + rng.below(200), rng.below(8), rng.below(8)]
    (kept, dropped) =
      (scramble(edit rng, alphabet, sizes[0]), scramble(edit rng, alphabet, sizes[1]))
    base.add("{kept}{dropped}")
    patch.push((kept.size, dropped.size, scramble(edit rng, alphabet, sizes[2])))
  }

  (base, patch)
}

// The diff library works another way past 500 changes.
fn checksum_of_patches(alphabet: Alphabet) -> Text {
  var rng = random.new(1), checksum: u32 = 0
  for count in List.filled_by(40, i => i % 10) + [100, 700] {
    (base, edits) = edited(edit rng, alphabet, count)
    target = apply(base, edits) else panic("the edits fit their base")
    checksum = crc.crc32(checksum, patch_text(base, target))
  }

  checksum.hex(8)
}

// The rest of a patch that a member has in part is worked out afresh, so every release has to find
// the same bytes. If this fails, perhaps after an upgrade of Stet, don't change the checksums.
test "patches are byte for byte those of earlier releases" {
  expect Alphabet.all.map(alphabet => checksum_of_patches(alphabet)).join(" ")
    == "9701f1c6 e99f554a d4cf2360 24dd0e87 eb82cd5b 7615c3f9 e73f658b"
}
