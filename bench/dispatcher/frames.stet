// Overlapping rules for 78-byte Ethernet frames.

import random
import rawmatch { Alternative, Field, Integer, Layout, Pattern, Record, Union }
import /support/shorthand { big, flag }
import ./traffic { Rules }

const tcp_flags: List<Text> = ["fin", "syn", "rst", "psh", "ack"]
const services = [21, 22, 23, 25, 53, 80, 110, 123, 143, 161, 443, 993, 3306, 5432, 6379, 8080]

pub fn rules(edit rng: random.Rng, count: Size) -> Rules {
  Rules(layout(), count, () => rule(edit rng))
}

fn layout() -> Layout {
  tag = Integer { size: 2, order: :big }
  packets: List<Alternative> = [
    Alternative { name: "ipv4", tag: 0x0800, offset: 2, layout: packet(20, 9, 4) },
    Alternative { name: "ipv6", tag: 0x86dd, offset: 2, layout: packet(40, 6, 16) },
  ]
  inner = Field("inner", 2, :union(Union { size: 62, tag, alternatives: packets }))
  tagged: Layout = :record(Record { size: 64, fields: [Field("control", 0, big(2)), inner] })
  alternatives = packets + [Alternative { name: "vlan", tag: 0x8100, offset: 2, layout: tagged }]
  fields: List<Field> = [
    Field("to", 0, :bytes(6)),
    Field("from", 6, :bytes(6)),
    Field("payload", 12, :union(Union { size: 66, tag, alternatives })),
  ]
  :record(Record { size: 78, fields })
}

fn packet(header_size: Size, protocol_at: Size, address_size: Size) -> Layout {
  (size, alternatives) = (header_size + 20, transports(header_size, address_size))
  transport = Union { size, tag_offset: protocol_at, tag: Integer { size: 1 }, alternatives }
  fields = addresses(header_size, address_size) + [Field("transport", 0, :union(transport))]
  :record(Record { size, fields })
}

pub fn addresses(header_size: Size, address_size: Size) -> List<Field> {
  address: Layout = if address_size == 4 { big(4) } else { :bytes(address_size) }
  [
    Field("source", header_size - 2 * address_size, address),
    Field("destination", header_size - address_size, address),
  ]
}

pub fn transports(offset: Size, address_size: Size) -> List<Alternative> {
  udp: List<Field> = [Field("source_port", 0, big(2)), Field("port", 2, big(2))]
  tcp = udp + List.filled_by(tcp_flags.size, bit => Field(tcp_flags[bit], 13, flag(bit)))
  icmp: List<Field> = [Field("type", 0, big(1)), Field("code", 1, big(1))]
  [
    Alternative { name: "tcp", tag: 6, offset, layout: :record(Record { size: 20, fields: tcp }) },
    Alternative { name: "udp", tag: 17, offset, layout: :record(Record { size: 8, fields: udp }) },
    Alternative {
      name: "icmp",
      tag: if address_size == 4 { 1 } else { 58 },
      offset,
      layout: :record(Record { size: 8, fields: icmp }),
    },
  ]
}

// Most rules apply with or without a VLAN tag, so their captures move.
fn rule(edit rng: random.Rng) -> Pattern {
  is_v4 = rng.chance(0.7)
  source: Pattern = if rng.chance(0.7) { prefix(edit rng, is_v4) } else { :anything }
  destination: Pattern = if rng.chance(0.8) { prefix(edit rng, is_v4) } else { :anything }

  // A rule that tested nothing would hide all the later ones.
  needs_port = source is :anything and destination is :anything
  plain: Pattern = :alternative(if is_v4 { "ipv4" } else { "ipv6" }, :fields([
    ("source", :capture("source", source)),
    ("destination", :capture("destination", destination)),
    ("transport", transport(edit rng, needs_port)),
  ]))

  tagged: Pattern = :alternative("vlan", :fields([("inner", plain)]))
  payload: Pattern = match rng.below(5) {
    0 => plain
    1 => tagged
    else => :one_of([plain, tagged])
  }

  :fields([("payload", payload)])
}

// Addresses come from a few networks, so that prefixes nest.
fn prefix(edit rng: random.Rng, is_v4: Bool) -> Pattern {
  (network, site, subnet, host) = (rng.below(4), rng.below(8), rng.below(8), rng.below(256))
  if is_v4 {
    address = ([10, 100, 172, 192][network] << 24) + (site << 16) + (subnet << 8) + host
    size = 1 << (32 - [8, 16, 16, 22, 24, 24, 28, 32][rng.below(8)])
    low = address - address % size
    return :between(low, low + size - 1)
  }

  address = [0x20, 1, 0x0d, 0xb8 + network, 0, site, 0, subnet, 0, 0, 0, 0, 0, 0, 0, host]
  :starts_with(address[..[4, 6, 6, 8, 8, 16][rng.below(6)]].map(byte => u8(byte)))
}

fn transport(edit rng: random.Rng, needs_port: Bool) -> Pattern {
  if not needs_port and rng.chance(0.1) { return :anything }
  if not needs_port and rng.chance(0.1) {
    return :alternative("icmp", :fields([("type", :equals(rng.below(12)))]))
  }

  port: Pattern = if needs_port or rng.chance(0.85) { ports(edit rng) } else { :anything }
  var fields: List<(Text, Pattern)> = [("port", :capture("port", port))]
  if rng.chance(0.2) {
    fields.push(
      ("source_port", if rng.chance(0.5) { :between(1024, 65_535) } else { ports(edit rng) })
    )
  }

  if rng.chance(0.35) { return :alternative("udp", :fields(fields)) }
  if rng.chance(0.3) {
    for name in rng.sample(tcp_flags, 2) { fields.push((name, :equals(rng.below(2)))) }
  }

  :alternative("tcp", :fields(fields))
}

fn ports(edit rng: random.Rng) -> Pattern {
  if rng.chance(0.7) { return :equals(services[rng.below(services.size)]) }
  low = rng.below(60_000)
  :between(low, low + rng.below(5000))
}
