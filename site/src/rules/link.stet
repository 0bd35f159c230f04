// A room as it's written after the # of a link: a checksum and the room's bytes, in base64.
import bytes { Bytes }
import codec
import crc
import ./layout { Layout }
import ./own_room { Name, OwnRoom }

const prefix = "room="

// `ticks` is the sender's fastest time. Old links have to go on opening, so this is a saved type.
pub data Invitation { name: Name, layout: Layout, ticks: Size }
Invitation is Bytes

// A room that hasn't been won as it stands may be impossible, so it has none.
pub fn invitation_to(room: OwnRoom) -> Invitation? {
  claim (result is none) == (room.best is none)
  claim if result is some(sent) {
    sent.name == room.name and sent.layout == room.layout and sent.ticks == room.best?.fewest_ticks
  }

  Invitation { name: room.name, layout: room.layout, ticks: try room.best?.fewest_ticks }
}

pub fn Invitation.fragment(self) -> Text {
  claim Invitation.read(result) == self

  sealed(bytes.encode(self))
}

// This is none for a link that's damaged, or whose room breaks a limit.
pub fn Invitation.read(fragment: Str) -> Invitation? {
  bytes.try_decode<Invitation>(try unsealed(fragment))
}

fn sealed(contents: [u8]) -> Text {
  claim unsealed(result) is some(opened) and opened == contents

  var all = List<u8>()
  all.put_le32(crc.crc32(0, contents))
  all.extend(contents)
  prefix + codec.base64_with(all, codec.base64_url_safe)
}

fn unsealed(fragment: Str) -> List<u8>? {
  all = try codec.from_base64_exact(try fragment.strip_prefix(prefix), codec.base64_url_safe)
  sum = try all.le32(0)
  if sum == crc.crc32(0, all[4..]) { copy all[4..] } else { none }
}
