// The same rules and traffic as frames.stet has, with IPv4 options, and each frame at its real
// length.

import random
import rawmatch { Arm, Bits, Counted, Field, Integer, Layout, Part, Pattern, Record, Selected }
import /support/shorthand { big }
import ./frames

pub fn layout() -> Layout {
  packets: List<Arm> = [
    Arm("ipv4", 0x0800, packet(20, 9, 4)),
    Arm("ipv6", 0x86dd, packet(40, 6, 16)),
  ]
  tagged: Layout = :sequence([
    Part("control", big(2)),
    Part("type", big(2)),
    Part("inner", :selected(Selected { tag: ["type"], arms: packets })),
  ])

  arms = packets + [Arm("vlan", 0x8100, tagged)]
  :sequence([
    Part("to", :bytes(6)),
    Part("from", :bytes(6)),
    Part("type", big(2)),
    Part("payload", :selected(Selected { tag: ["type"], arms })),
  ])
}

fn packet(header_size: Size, protocol_at: Size, address_size: Size) -> Layout {
  fields = frames.addresses(header_size, address_size) + [
    Field("ihl", 0, :integer(Integer { size: 1, bits: Bits { low: 0, count: 4 } })),
    Field("protocol", protocol_at, big(1)),
  ]

  var parts: List<Part> = [Part("header", :record(Record { size: header_size, fields }))]
  if address_size == 4 {
    options = Counted { count: ["header", "ihl"], unit: 4, plus: -20, greatest: 40 }
    parts.push(Part("options", :counted(options)))
  }

  arms =
    frames.transports(header_size, address_size).map(each => Arm(each.name, each.tag, each.layout))
  parts.push(Part("transport", :selected(Selected { tag: ["header", "protocol"], arms })))
  :sequence(parts)
}

// A rule only differs in having its addresses in a header.
pub fn rule_like(fixed: Pattern) -> Pattern {
  match fixed {
    :fields([source, destination, transport]) =>
      :fields([("header", :fields([source, destination])), transport])
    :fields([(name, inner)]) => :fields([(name, rule_like(inner))])
    :alternative(name, inner) => :alternative(name, rule_like(inner))
    :one_of(choices) => :one_of(choices.map(choice => rule_like(choice)))
    else => panic("a rule has no other parts")
  }
}

// Gives a tenth of the IPv4 frames options, and leaves out the padding.
pub fn frame_like(fixed: [u8], edit rng: random.Rng) -> List<u8> {
  at = if fixed.load_be16(12) == 0x8100 { 18 } else { 14 }
  is_v4 = fixed.load_be16(at - 2) == 0x0800
  (header_end, protocol) = if is_v4 { (at + 20, fixed[at + 9]) } else { (at + 40, fixed[at + 6]) }
  var frame = copy fixed[..header_end]
  if is_v4 {
    words = if rng.chance(0.1) { rng.between(1, 10) } else { 0 }
    frame[at] = u8(0x45 + words)
    frame.append(rng.bytes(4 * words))
  }

  frame + fixed[header_end..header_end + if protocol == 6 { 20 } else { 8 }]
}
