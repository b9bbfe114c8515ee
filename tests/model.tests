// Compares `pack` and `unpack` with a slow, plain packer, on random tables and reports. The proofs
// tie both to src/format.stet. This shares nothing with that file, so it catches a change to both.

import random { Rng }
import /catchpack { pack, pack_only }
import /src/hauls { Catch, Haul }
import /src/message { Header, unpack }
import /src/report { Report }
import /src/tables { Definition, Range, Species, Tables }

data Digit { value: Int, radix: Int }

// Returns the bytes of the number that has these digits, lowest first, and a 1 above them.
fn plain_bytes(digits: [Digit]) -> List<u8> {
  var bytes: List<u8> = [1]
  for digit in reverse digits {
    var carry = digit.value
    for edit byte in bytes {
      carry += Int(byte) * digit.radix
      byte = u8(carry % 256)
      carry /= 256
    }

    while carry > 0 {
      bytes.push(u8(carry % 256))
      carry /= 256
    }
  }

  bytes.reversed()
}

fn ranged(value: Int, range: Range) -> Digit {
  Digit { value: value - range.min, radix: Int(range.max) - range.min + 1 }
}

fn coded(code: Int, codes: [Int]) -> Digit {
  Digit { value: codes.count(other => other < code), radix: codes.size }
}

fn is_list_no_longer(size: Int, species_count: Int) -> Bool {
  list = plain_bytes(List.filled(size, Digit { value: 0, radix: species_count }))
  mask = plain_bytes(List.filled(species_count, Digit { value: 0, radix: 2 }))
  (list.size, list) <= (mask.size, mask)
}

fn haul_digits(definition: Definition, haul: Haul) -> List<Digit> {
  codes = definition.species.map(entry => entry.code).sorted()
  caught = haul.catches.map(item => item.species).sorted()
  list_sizes =
    List.filled_by(codes.size + 1, size => size).count(size => is_list_no_longer(size, codes.size))

  var digits: List<Digit> = [coded(haul.area, definition.areas), coded(haul.gear, definition.gears)]
  if is_list_no_longer(caught.size, codes.size) {
    digits.push(Digit { value: caught.size, radix: list_sizes + 1 })
    for code in caught { digits.push(coded(code, codes)) }
  } else {
    digits.push(Digit { value: list_sizes, radix: list_sizes + 1 })
    for code in codes {
      digits.push(Digit { value: Int(caught.has(code)), radix: 2 })
    }
  }

  for item in haul.catches.sorted_by(item => item.species) {
    for entry in definition.species {
      if entry.code == item.species { digits.push(ranged(item.kg, entry.kg)) }
    }
  }

  digits
}

fn plain_spelling(definition: Definition, header: Header, hauls: [Haul]) -> List<u8> {
  var digits: List<Digit> = [
    ranged(header.vessel, definition.vessels),
    ranged(header.day, definition.days),
    Digit { value: header.haul_count, radix: Int(definition.max_hauls) + 1 },
    Digit { value: header.first_haul, radix: max(header.haul_count, 1) },
  ]

  for haul in reverse hauls { digits.append(haul_digits(definition, haul)) }

  var mark = List<u8>(), version = definition.version
  while version >= 128 {
    mark.push(u8(128 + version % 128))
    version /= 128
  }

  mark.push(u8(version))
  if header.revision != 0 { mark.extend([0, u8(header.revision)]) }
  mark + plain_bytes(digits)
}

fn plain_message(definition: Definition, report: Report, first: Int, end: Int) -> List<u8> {
  Report { vessel, day, revision, .. } = report
  header = Header { vessel, day, haul_count: report.hauls.size, first_haul: first, revision }
  plain_spelling(definition, header, report.hauls[first..end])
}

// Returns none if the report can't be sent in messages of this size.
fn plain_pack(definition: Definition, report: Report, max_size: Int) -> List<List<u8>>? {
  var messages = List<List<u8>>(), first = 0
  while messages.is_empty() or first < report.hauls.size {
    var end = min(first + 1, report.hauls.size)
    if plain_message(definition, report, first, end).size > max_size { return none }
    while end < report.hauls.size
        and plain_message(definition, report, first, end + 1).size <= max_size {
      end += 1
    }

    messages.push(plain_message(definition, report, first, end))
    first = end
  }

  messages
}

// Returns none if one of these hauls can't be sent in a message of this size.
fn plain_pack_only(
  definition: Definition,
  report: Report,
  max_size: Int,
  positions: [Int],
) -> List<List<u8>>? {
  var messages = List<List<u8>>(), first = 0
  for position in 0..report.hauls.size {
    if not positions.has(position) { continue }
    if positions.has(position - 1)
        and plain_message(definition, report, first, position + 1).size <= max_size {
      _ = messages.pop()
    } else {
      first = position
    }

    message = plain_message(definition, report, first, position + 1)
    if message.size > max_size { return none }
    messages.push(message)
  }

  messages
}

fn pick(edit rng: Rng, choices: [Int]) -> Int { choices[rng.below(choices.size)] }

fn random_range(edit rng: Rng) -> Range {
  size = pick(edit rng, [1, 2, 256, 1000, 50_000, 1 << 32])
  low = rng.below((1 << 32) - size + 1)
  Range { min: u32(low), max: u32(low + size - 1) }
}

fn random_in(edit rng: Rng, range: Range) -> Int {
  inside = range.min + rng.below(Int(range.max) - range.min + 1)
  pick(edit rng, [Int(range.min), Int(range.max), inside])
}

fn random_codes(edit rng: Rng, most: Int) -> List<Int> {
  var codes = List.filled_by(1 + rng.below(most), i => 7 * i - 20 + rng.below(7))
  rng.shuffle(edit codes)
  codes
}

fn random_definition(edit rng: Rng, version: u64) -> Definition {
  Definition {
    version,
    vessels: random_range(edit rng),
    days: random_range(edit rng),
    max_hauls: u32(pick(edit rng, [6, 99, 0xffff_ffff])),
    areas: random_codes(edit rng, 9),
    gears: random_codes(edit rng, 3),
    species: random_codes(edit rng, 20).map(code => Species { code, kg: random_range(edit rng) }),
  }
}

fn random_haul(edit rng: Rng, definition: Definition) -> Haul {
  caught = definition.species.first_items(rng.below(definition.species.size + 1))
  Haul {
    area: pick(edit rng, definition.areas),
    gear: pick(edit rng, definition.gears),
    catches: caught.map(entry => Catch { species: entry.code, kg: random_in(edit rng, entry.kg) }),
  }
}

fn random_report(edit rng: Rng, definition: Definition) -> Report {
  Report {
    vessel: random_in(edit rng, definition.vessels),
    day: random_in(edit rng, definition.days),
    hauls: List.filled_by(rng.below(7), _ => random_haul(edit rng, definition)),
    revision: pick(edit rng, [0, 0, 0, 1, 50, 99]),
  }
}

test "pack gives the plain packer's bytes, and refuses when it does" (seed: Int, version: u64) {
  var rng = random.new(seed)
  definition = random_definition(edit rng, version)
  report = random_report(edit rng, definition)
  max_size = rng.below(100)
  tables = Tables.new(definition)

  if plain_pack(definition, report, max_size) is some(messages) {
    expect pack(tables, report, max_size) == messages
  } else {
    expect pack(tables, report, max_size) fails :haul_too_long(_) | :header_too_long(_)
  }
}

test "pack_only gives the plain packer's bytes, and refuses when it does" (seed: Int) {
  var rng = random.new(seed)
  definition = random_definition(edit rng, 1)
  report = random_report(edit rng, definition)
  max_size = rng.below(150)
  count = report.hauls.size
  positions = List.filled_by(rng.below(2 * count + 1), _ => rng.below(count))
  tables = Tables.new(definition)

  if plain_pack_only(definition, report, max_size, positions) is some(messages) {
    expect pack_only(tables, report, max_size, positions) == messages
  } else {
    expect pack_only(tables, report, max_size, positions) fails :haul_too_long(haul)
      and positions.has(haul.position)
  }
}

test "whatever is read from random bytes is a report that the tables allow" (seed: Int) {
  var rng = random.new(seed)
  definition = Definition { ..random_definition(edit rng, 1), max_hauls: 2 }
  tables = Tables.new(definition)
  opening: List<u8> = each([1], [1, 0])
  for size in 0..40 {
    message = concat([opening, List.filled_by(size, _ => u8(rng.below(256)))])
    record = unpack(tables, message) catch _ { continue }
    expect message == plain_spelling(definition, record.header, record.hauls)

    report = Report { vessel: record.header.vessel, day: record.header.day, hauls: record.hauls }
    expect unpack(tables, pack(tables, report, 1000)[0]).hauls == record.hauls
  }
}

test "in tiny tables, the byte strings that are read are the possible records, once each" {
  one = Range { min: 1, max: 1 }
  definition = Definition {
    version: 1,
    vessels: one,
    days: one,
    max_hauls: 2,
    areas: [1],
    gears: [1],
    species: [1, 2, 3].map(code => Species { code, kg: one }),
  }

  // The largest number is below 2^16, and those below 2^8 are tried with and without padding.
  tables = Tables.new(definition)
  var read_count = 0
  tag: List<u8> = each([], [0, 99])
  marks: List<List<u8>> = [concat([[1], tag]), concat([[0x81, 0], tag])]
  for mark in marks {
    for n in 0..1 << 16 {
      var numbers: List<List<u8>> = [u16(n).be_bytes()]
      if n < 256 { numbers.push([u8(n)]) }
      for number in numbers {
        record = unpack(tables, mark + number) catch :damaged { continue }
        expect mark + number == plain_spelling(definition, record.header, record.hauls)
        read_count += 1
      }
    }
  }

  // There are 8 hauls. A message has none, the only one, the first or second of two, or both.
  expect read_count == 1 + 8 + 2 * 8 + 8 * 8
}
