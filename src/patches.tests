import crc
import json
import random

fn patch_text(base: Str, target: Str, comparison: Comparison = :by_runs) -> Text {
  json.encode(between(base, target, comparison))
}

expect patch_text("same", "same") == "[]"
expect patch_text("", "new") == `[[0,0,"new"]]`
expect patch_text("old", "") == `[[0,3,""]]`

test "only the characters that changed are sent" {
  base = "Unplug the fan.\nFit a 2 uF capacitor, and then oil both of the bearings.\nTest it.\n"
  target = base.replace("2 uF", "4 uF").replace("bearings", "bushings")
  expect patch_text(base, target) == `[[22,1,"4"],[41,3,"ush"]]`
}

test "changes that are close together make one hunk" {
  expect patch_text("use 110 V at 60 Hz", "use 220 V at 50 Hz") == `[[4,10,"220 V at 5"]]`
}

test "a character is never cut in two" { expect patch_text("cañón", "cañán") == `[[4,2,"á"]]` }

test "a patch that doesn't fit its base is refused" {
  expect apply("abc", [(1, 2, "x")]) == "ax"
  expect apply("abc", [(1, 3, "x")]) is none
  expect apply("abc", [(2, 0, ""), (2, 0, "")]) is none
  expect apply("abc", [(1 << 56, 1 << 56, "")]) is none
  expect apply("ñ", [(1, 1, "")]) is none
}

table Word | text: Str {
  fan      | "fan"
  long     | "transformador"
  space    | " "
  line     | "\n"
  dos_line | "\r\n"
  tilde    | "ñ"
  accent   | "\u{301}"
  wrench   | "🔧"
  quote    | "\""
}

test "a patch gives the target" (before: List<Word>, shared: List<Word>, after: List<Word>) {
  base = (before + shared + after).map(word => word.text).join("")
  target = (after + shared + before).map(word => word.text).join("")
  expect Comparison.all.all(how => apply(base, between(base, target, how)) == target)
}

test "a patch gives the target, whatever the texts" (base: Text, target: Text) {
  expect Comparison.all.all(how => apply(base, between(base, target, how)) == target)
}

test "wrong proposals still give the target" (base: Text, target: Text, proposed: List<Change>) {
  expect apply(base, from_changes(base, target, proposed)) == target
}

// ## Patches never change

table Alphabet | letters: Str {
  prose        | "aaeeiouñcdlmnrst     .,\n"
  one_line     | "abcdefgh  ."
  short_lines  | "ab\n"
  hex          | "0123456789abcdef"
  binary       | "01"
  cyrillic     | "абвгдежзиклмнопр"
  symbols      | "🔧電\u{301}\r\n\"_\t1"
}

fn scramble(edit rng: random.Rng, alphabet: Alphabet, count: Int) -> Text {
  letters = alphabet.letters.char_list()
  var text = ""
  for _ in 0..count { text.push_char(letters[rng.below(letters.size)]) }
  text
}

// Returns a text, and a patch that edits it in `count` places.
fn edited(edit rng: random.Rng, alphabet: Alphabet, count: Int) -> (Text, List<Hunk>) {
  var base = "", patch = List<Hunk>()
  for _ in 0..count {
    sizes = [20 + rng.below(200), rng.below(8), rng.below(8)]
    (kept, dropped) =
      (scramble(edit rng, alphabet, sizes[0]), scramble(edit rng, alphabet, sizes[1]))
    base.add("{kept}{dropped}")
    patch.push((kept.size, dropped.size, scramble(edit rng, alphabet, sizes[2])))
  }

  (base, patch)
}

// The diff library works another way past 500 changes.
fn checksum_of_patches(alphabet: Alphabet, comparison: Comparison) -> Text {
  var rng = random.new(1), checksum: u32 = 0
  for count in List.filled_by(40, i => i % 10) + [100, 700] {
    (base, edits) = edited(edit rng, alphabet, count)
    target = apply(base, edits) else panic("the edits fit their base")
    checksum = crc.crc32(checksum, patch_text(base, target, comparison))
  }

  checksum.hex(8)
}

// The rest of a patch that a member has in part is worked out afresh, so every release has to find
// the same bytes. If this fails, perhaps after an upgrade of Stet, don't change the checksums.
// Keep the old code for these cases of Comparison, and add a case for the new.
test "patches are byte for byte those of earlier releases" {
  expect Alphabet.all.map(alphabet => checksum_of_patches(alphabet, :by_words)).join(" ")
    == "9701f1c6 e99f554a d4cf2360 24dd0e87 eb82cd5b 7615c3f9 e73f658b"
  expect Alphabet.all.map(alphabet => checksum_of_patches(alphabet, :by_runs)).join(" ")
    == "9701f1c6 c23d1ad7 23e683ee 228252f3 96c26f63 3ce3cd0b e73f658b"
}

test "so are the patches for edits that are close together" {
  checksums = Comparison.all.map(comparison => {
    var rng = random.new(1), checksum: u32 = 0
    for gap in 0..80 {
      for alphabet in Alphabet.all {
        kept = scramble(edit rng, alphabet, gap)
        checksum = crc.crc32(checksum, patch_text("w{kept}x", "yy{kept}z", comparison))
      }
    }

    checksum.hex(8)
  })

  expect checksums.join(" ") == "5994cf10 a86d5c1f"
}

// ## Patches are short

test "a long word that changed at both ends keeps its middle" {
  var rng = random.new(1)
  for middle in [scramble(edit rng, :hex, 199_998), "0".repeat(199_998), "af".repeat(99_999)] {
    expect patch_text("1{middle}2", "3{middle}4") == `[[0,1,"3"],[199998,1,"4"]]`
  }
}

test "a dump whose lines were wrapped again keeps its digits" {
  var rng = random.new(1)
  digits = scramble(edit rng, :hex, 20_000)
  (base, target) = (wrapped(digits, 200), wrapped("00{digits}", 200))
  expect patch_text(base, target).size <= 20 * base.lines().size
}

fn wrapped(digits: Str, width: Size) -> Text {
  digits.bytes.chunks(width).map(line => line.utf8_lossy()).join("\n")
}

// The edits that were made are a patch too, and one that owes nothing to the server's search.
test "a patch is about as short as the edits that were made" {
  (alphabet, count) = (each(Alphabet.all), each(1, 2, 5, 20, 100, 1_000))
  var rng = random.new(count)
  for _ in 0..max(300 / count, 2) {
    (base, edits) = edited(edit rng, alphabet, count)
    target = apply(base, edits) else panic("the edits fit their base")
    size = patch_text(base, target).size
    expect size <= json.encode(edits).size * 11 / 10 + 20
    expect size <= patch_text(base, target, :by_words).size
  }
}
