import random
import ./changes { Change, changed, random_layout }
import ./house { Level }
import ./thing { Drift, Shape, Thing }

fn den() -> Invitation {
  Invitation { name: "Zoë's <b>den</b> & 50% #1", layout: Layout.of_level(:nursery), ticks: 700 }
}

test "a link opens the room that was shared" (seed: u32, name: Name, ticks: Size) {
  var rng = random.new(seed)
  sent = Invitation { name, layout: random_layout(edit rng), ticks }
  expect Invitation.read(sent.fragment()) == sent
}

test "a link is refused if it's cut short anywhere, or has any one character wrong" {
  set_time_limit(120s)
  name: Name = "x".repeat(each(1, 2, 3))
  link = Invitation { ..den(), name }.fragment()
  for at in 0..link.size {
    (before, after) = (link.first_bytes(at), link[at + 1..].utf8() else panic("a link is ASCII"))
    expect Invitation.read(before) is none and Invitation.read(before + after) is none
    for wrong in "ABCDEFGHIJKLMNOPQRSTUVWXYZabcdefghijklmnopqrstuvwxyz0123456789-_+/=% é".chars {
      other = "{before}{wrong}{after}"
      expect other == link or Invitation.read(other) is none
    }
  }
}

// These are written as an Invitation is, and have no limits.
data ForgedLayout { paper: Level, things: List<Thing> }
data Forgery { name: Text, layout: ForgedLayout, ticks: Int }
Forgery is Bytes

pub fn forged(name: Str, more: [Thing], ticks: Int = 700) -> Text {
  layout = ForgedLayout { paper: :attic, things: Layout.empty().things + more }
  sealed(bytes.encode(Forgery { name, layout, ticks }))
}

test "a link with a good checksum is refused if its room breaks a limit" {
  balloon = Thing { shape: :balloon(none), x: 600, y: 300 }
  heap = Thing { shape: :heap(67), x: 600, y: 650 }
  expect Invitation.read(forged("Den", List.filled(12, balloon) + [heap, heap])) is not none
  for link in [
    forged("Den", List.filled(13, balloon)),
    forged("Den", [heap, heap, heap]),
    forged("Den", [Thing { ..balloon, x: Int.max_value() }]),
    forged("Den", [Thing { ..heap, y: 300 }]),
    forged("", []),
    forged("x".repeat(31), []),
    forged("Den", [], ticks: -1),
  ] {
    expect Invitation.read(link) is none
  }
}

// It has all that a room can, with every number as long as it can be written.
pub fn fullest_layout() -> Layout {
  var things: List<Thing> = [
    Thing { shape: :cat, x: 1000, y: 640, on: 61 },
    Thing { shape: :wardrobe(220), x: 1030, y: 450 },
  ]
  for _ in 0..12 {
    things.push(Thing { shape: :rug(300), x: 600, y: 640, on: 61 })
    things.push(Thing { shape: :radiator, x: 400, y: 640, on: 61 })
    things.push(Thing {
      shape: :heap(if things.size < 28 { 28 } else { 1 }),
      x: 600,
      y: 640,
      on: 61,
    })

    things.push(Thing {
      shape: :balloon(Drift { across: 500, down: 260, seconds: 20 }),
      x: 300,
      y: 300,
    })
  }

  things.extend(List.filled(12, Thing { shape: :furniture(:shelf, 800), x: 300, y: 640 }))
  Layout { paper: :attic, things }
}

test "the longest link leaves 300 of its 2,000 characters for the site's address" {
  longest = Invitation { name: "🐈".repeat(30), layout: fullest_layout(), ticks: 1 << 55 }
  expect longest.fragment().size <= 1700
}

test "a link that has been sent goes on opening" {
  link =
    "room=M84UrYPfMNt9PrZDRGVuGbwCgpWGTtHAcxCrBOVE5E6LrfiywHNa4BngARmKAsHbdRjc4BkQBBjcwjXewAm_GKD"
      + "gGIIZHALCNd7AousYoOAZWAIZ4AHBCGAZfAHgGTYBGYoCwFAv4BmYAxmKAsHyAODgGNIZSgHB8gCDQ3SshFyrGRICMwj"
      + "gGZABGPrBth4JAxmoAhngAcG2HgngGDIZigLBth4E4BkWAxmKAg"
  expect Invitation.read(link) == Invitation { ..den(), name: "Den" }
}
