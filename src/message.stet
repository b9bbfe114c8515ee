// One message, which is the tables' version in LEB128, and then a number, highest byte first.
//
// A correction has a tag between the two, which is a zero byte and then its revision. No number
// begins with a zero, so the last build from before there were revisions refuses it as damaged.
//
// From the lowest, the number's digits are the vessel, the day, how many hauls the day had, the
// position of this message's first haul among them, and then its hauls, from the last to the first.
// The 1 of an empty stack is above those.

must only panic explicitly

import leb128
import ./format { digits_of_hauls, digits_of_haul, digits_of_header, message_for, tag_for }
import ./haul_digits { after_haul, haul_follows_format, pop_haul, starts_with_haul }
import ./hauls { Haul, is_checked }
import ./number { Number, has_one_spelling, stacked, stacks_in_turn }
import ./order { first_repeat }
import ./tables { Tables }

pub const max_revision = 99

// What every message repeats, so that it needs no other.
pub data Header {
  vessel: Int,
  day: Int,
  // How many hauls the whole report has, which shows the office whether any are missing.
  haul_count: Int,
  // The position in the report of this message's first haul, counting from 0.
  first_haul: Int,
  // 0 for the day's first report, and higher for each correction.
  revision: Int,
}

// What one message says. Each haul's catches are in order of their species' codes.
pub data Record { header: Header, hauls: List<Haul> }

// `other_version` has the version that the message is marked with.
pub type Unreadable = other_version(u64) | damaged

Unreadable is Shown {
  fn text(self) -> Text {
    match self {
      :other_version(version) => "the message needs version {version} of the tables"
      :damaged => "the message is damaged"
    }
  }
}

// Says why the message wasn't read. The caller owns the text.
export fn Unreadable.describe(self) -> Text { "{self}" }

// Whether the tables allow a header, and its report has room for that many hauls in this message.
// Only a day with no hauls has a message with none.
pub spec fn is_possible(tables: Tables, header: Header, size: Int) -> Bool {
  tables.vessels.has(header.vessel)
    and tables.days.has(header.day)
    and 0 <= header.revision <= max_revision
    and 0 <= header.first_haul
    and header.first_haul + size <= header.haul_count <= tables.max_hauls
    and (size > 0 or header.haul_count == 0)
}

// Whether popping these hauls from n, the last one first, leaves `rest`.
pub spec fn leads_to(tables: Tables, n: Int, hauls: [Haul], rest: Int) -> Bool {
  claim if result {
    if hauls.size == 0 { rest == n } else { 0 <= rest <= n / 2 }
  }

  claim if result {
    every haul in hauls { is_checked(tables, haul) }
  }

  last = hauls.last() else return n == rest
  is_checked(tables, last)
    and starts_with_haul(tables, n, last)
    and leads_to(tables, after_haul(tables, n), hauls[..hauls.size - 1], rest)
}

// Whether these hauls are all that n holds.
pub spec fn holds_hauls(tables: Tables, n: Int, hauls: [Haul]) -> Bool {
  leads_to(tables, n, hauls, 1)
}

// Whether n's lowest digits are this header.
spec fn starts_with_header(tables: Tables, n: Int, header: Header) -> Bool {
  counts = n / tables.vessels.radix() / tables.days.radix()
  header.vessel == tables.vessels.min + n % tables.vessels.radix()
    and header.day == tables.days.min + n / tables.vessels.radix() % tables.days.radix()
    and header.haul_count == counts % (tables.max_hauls + 1)
    and header.first_haul == counts / (tables.max_hauls + 1) % max(header.haul_count, 1)
}

// What's left of n without its header.
spec fn after_header(tables: Tables, n: Int) -> Int {
  counts = n / tables.vessels.radix() / tables.days.radix()
  counts / (tables.max_hauls + 1) / max(counts % (tables.max_hauls + 1), 1)
}

// Whether a message begins with this version's mark.
pub spec fn is_marked(message: [u8], version: u64) -> Bool {
  leb128.end(message, 0) > 0 and leb128.first(message) == version
}

// Where a message's number begins, which is after its mark and any tag.
spec fn number_start(message: [u8]) -> Int {
  at = leb128.end(message, 0)
  if message.get(at) == 0 { min(at + 2, message.size) } else { at }
}

spec fn number_in(message: [u8]) -> Int { big_endian(message[number_start(message)..]) }

// Whether a message has just this version's mark and this revision's tag before its number, and
// neither the mark nor the number is padded.
spec fn opens_with(message: [u8], version: u64, revision: Int) -> Bool {
  at = number_start(message)
  message[..at] == leb128.encoding(Int(version)) + tag_for(revision) and message.get(at) != 0
}

// The position of a message's first haul in its report.
pub spec fn first_haul_in(tables: Tables, message: [u8]) -> Int {
  counts = number_in(message) / tables.vessels.radix() / tables.days.radix()
  counts / (tables.max_hauls + 1) % max(counts % (tables.max_hauls + 1), 1)
}

// The position after a message's last haul.
pub spec fn end_in(tables: Tables, message: [u8]) -> Int {
  first_haul_in(tables, message)
    + count_held_hauls(tables, after_header(tables, number_in(message)))
}

// How many hauls a message's number holds, once its header is gone.
spec fn count_held_hauls(tables: Tables, n: Int) -> Int {
  decreases n

  if n <= 1 { 0 } else { 1 + count_held_hauls(tables, after_haul(tables, n)) }
}

// Whether the bytes are read as this header and these hauls.
pub spec fn says(tables: Tables, message: [u8], header: Header, hauls: [Haul]) -> Bool {
  n = number_in(message)
  is_marked(message, tables.version)
    and opens_with(message, tables.version, header.revision)
    and is_possible(tables, header, hauls.size)
    and starts_with_header(tables, n, header)
    and holds_hauls(tables, after_header(tables, n), hauls)
}

// Returns the message that has a header, and the hauls that were pushed on `body`.
pub fn seal(tables: Tables, header: Header, body: Number) -> List<u8> {
  proved require is_possible(tables, header, min(header.haul_count, 1))

  claim is_marked(result, tables.version) and opens_with(result, tables.version, header.revision)
  spec n = number_in(result)
  claim starts_with_header(tables, n, header) and after_header(tables, n) == body.value()

  var number = copy body
  number.push(header.first_haul, max(header.haul_count, 1))
  number.push(header.haul_count, Int(tables.max_hauls) + 1)
  number.push(header.day - tables.days.min, tables.days.radix())
  number.push(header.vessel - tables.vessels.min, tables.vessels.radix())

  var message = mark_of(tables.version)
  if header.revision > 0 { message.extend([0, u8(header.revision)]) }
  message.extend(number.bytes())
  message
}

fn mark_of(version: u64) -> List<u8> {
  claim result == leb128.encoding(Int(version))

  var mark = List<u8>()
  leb128.put(edit mark, version)
  mark
}

// Reads one message, which needs no other. The caller owns the record.
export fn unpack(tables: Tables, message: [u8]) -> Record fails Unreadable {
  // It reads every message that the format allows, and nothing else.
  claim if succeeds { says(tables, message, result.header, result.hauls) }
  claim every record: Record {
    if says(tables, message, record.header, record.hauls) { succeeds and result == record }
  }

  // No other bytes are read as the same record.
  claim if succeeds { message == message_for(tables, result.header, result.hauls) }

  // A message for other tables is refused, whatever follows its mark.
  claim every version: u64 {
    if is_marked(message, version) and version != tables.version {
      fails problem and problem == :other_version(version)
    }
  }

  // The office is never sent to look for tables that the message doesn't ask for.
  claim if fails :other_version(version) {
    is_marked(message, version) and version != tables.version
  }

  claim never panics
  claim terminates

  var at = 0
  version = leb128.read(message, edit at) else fail :damaged
  if version != tables.version { fail :other_version(version) }

  revision = read_revision(message, edit at) else fail :damaged

  // `seal` never pads a mark or a number, so padding shows that the bytes were changed on the way.
  if not message.starts_with(mark_of(version)) or message.get(at) == 0 { fail :damaged }

  var number = Number.from_bytes(message[at..])
  header = pop_header(tables, edit number, revision)
  hauls = read_hauls(tables, number, header.haul_count - header.first_haul) else fail :damaged
  if hauls.is_empty() and header.haul_count > 0 { fail :damaged }
  proof follows_format(tables, message, header, hauls)
  Record { header, hauls }
}

// Moves past the tag at `at`, if there is one. Returns none if it names no correction. That
// includes a tag of 0, since a first report would then have two spellings.
fn read_revision(message: [u8], edit at: Int) -> Int? {
  if message.get(at) != 0 { return 0 }
  revision = try message.get(at + 1)
  if not (1 <= revision <= max_revision) { return none }
  at += 2
  Int(revision)
}

fn pop_header(tables: Tables, edit number: Number, revision: Int) -> Header {
  proved require 0 <= revision <= max_revision

  claim result.revision == revision
  claim starts_with_header(tables, (old number).value(), result)
  claim number.value() == after_header(tables, (old number).value())
  claim is_possible(tables, result, min(result.haul_count, 1))

  vessel = number.pop(tables.vessels.radix()) + tables.vessels.min
  day = number.pop(tables.days.radix()) + tables.days.min
  haul_count = number.pop(Int(tables.max_hauls) + 1)
  first_haul = number.pop(max(haul_count, 1))
  Header { vessel, day, haul_count, first_haul, revision }
}

// Returns none unless the body is a whole number of hauls, and at most `most` of them.
fn read_hauls(tables: Tables, body: Number, most: Size) -> List<Haul>? {
  claim if result is some(hauls) {
    holds_hauls(tables, body.value(), hauls) and hauls.size <= most
  }

  claim every sent: List<Haul> {
    if holds_hauls(tables, body.value(), sent) and sent.size <= most { result == sent }
  }

  var number = copy body, hauls = List<Haul>()
  while not number.is_empty() {
    decreases number.value()

    // The hauls so far are the ones that turned the body into this number.
    invariant leads_to(tables, body.value(), hauls, number.value())

    prove every sent: List<Haul> {
      if holds_hauls(tables, body.value(), sent) {
        sent.size >= hauls.size
          and holds_hauls(tables, number.value(), sent[..sent.size - hauls.size])
      }
    }

    if number.is_overdrawn() or hauls.size == most { return none }
    spec before = number.value()
    haul = try pop_haul(tables, edit number)
    if first_repeat(haul.catches.map(item => item.species)) is not none { return none }
    proof pops_one_more(tables, body.value(), hauls, before, haul)
    hauls.insert(0, haul)
  }

  prove every sent: List<Haul> {
    if holds_hauls(tables, body.value(), sent) { sent == hauls }
  } by {
    reads_one_way(tables, body.value(), hauls, 1, sent)
  }

  hauls
}

// The rest of this file is only for the proofs.

// Bytes that are read as a record are the format's bytes for it.
pub proof fn follows_format(tables: Tables, message: [u8], header: Header, hauls: [Haul]) {
  require says(tables, message, header, hauls)

  claim message == message_for(tables, header, hauls)

  n = number_in(message)
  header_follows_format(tables, n, header)
  body_follows_format(tables, after_header(tables, n), hauls)
  stacks_in_turn(digits_of_header(tables, header), digits_of_hauls(tables, hauls), 1)
  has_one_spelling(message[number_start(message)..])
}

pub proof fn ends_after_hauls(tables: Tables, message: [u8], header: Header, hauls: [Haul]) {
  require says(tables, message, header, hauls)

  claim end_in(tables, message) == header.first_haul + hauls.size

  counts_hauls(tables, after_header(tables, number_in(message)), hauls)
}

proof fn counts_hauls(tables: Tables, n: Int, hauls: [Haul]) {
  require holds_hauls(tables, n, hauls)

  claim count_held_hauls(tables, n) == hauls.size

  if hauls.size > 0 {
    counts_hauls(tables, after_haul(tables, n), hauls[..hauls.size - 1])
  }
}

proof fn header_follows_format(tables: Tables, n: Int, header: Header) {
  require n >= 0, starts_with_header(tables, n, header)

  claim stacked(digits_of_header(tables, header), after_header(tables, n)) == n
}

proof fn body_follows_format(tables: Tables, n: Int, hauls: [Haul]) {
  require holds_hauls(tables, n, hauls)

  claim stacked(digits_of_hauls(tables, hauls), 1) == n

  if hauls.last() is some(last) {
    earlier = hauls[..hauls.size - 1]
    haul_follows_format(tables, n, last)
    body_follows_format(tables, after_haul(tables, n), earlier)
    stacks_in_turn(digits_of_haul(tables, last), digits_of_hauls(tables, earlier), 1)
  }
}

proof fn pops_one_more(tables: Tables, n: Int, hauls: [Haul], rest: Int, next: Haul) {
  require leads_to(tables, n, hauls, rest)
  require is_checked(tables, next), starts_with_haul(tables, rest, next)

  claim leads_to(tables, n, [next] + hauls, after_haul(tables, rest))

  if hauls.size > 0 {
    pops_one_more(tables, after_haul(tables, n), hauls[..hauls.size - 1], rest, next)
  }
}

// What a reader has popped so far is the end of what was sent.
proof fn reads_one_way(tables: Tables, n: Int, hauls: [Haul], rest: Int, sent: [Haul]) {
  require leads_to(tables, n, hauls, rest), rest >= 0

  claim if holds_hauls(tables, n, sent) and (rest >= 1 or hauls.size <= sent.size) {
    hauls.size <= sent.size
      and sent[sent.size - hauls.size..] == hauls
      and holds_hauls(tables, rest, sent[..sent.size - hauls.size])
  }

  if hauls.size > 0 and sent.size > 0 {
    reads_one_way(
      tables,
      after_haul(tables, n),
      hauls[..hauls.size - 1],
      rest,
      sent[..sent.size - 1],
    )
  }
}
