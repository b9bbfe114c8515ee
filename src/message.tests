import ./haul_digits { push_haul }
import ./samples { cod, halibut, haul_of, small_definition, small_tables }
import ./tables { Definition }

const header = Header { vessel: 1277, day: 42, haul_count: 5, first_haul: 3, revision: 0 }

fn message_of(tables: Tables, top: Header, hauls: [Haul]) -> List<u8> {
  var body = Number.new()
  for haul in hauls { push_haul(tables, edit body, haul) }
  seal(tables, top, body)
}

fn two_hauls() -> List<Haul> { [haul_of([(cod, 1234), (halibut, 40)]), haul_of([])] }

test "a message, worked by hand" {
  empty_haul = 1 + 3 * (1 + 2 * (0 + 4 * 1))
  n = (1277 - 1000) + 1000 * ((42 - 1) + 365 * (5 + 100 * (3 + 5 * empty_haul)))
  expect message_of(small_tables(), header, [haul_of([])]) == concat([[7], u64(n).be_bytes()[3..]])
}

test "a message is read back" {
  expect unpack(small_tables(), message_of(small_tables(), header, two_hauls()))
    == Record { header, hauls: two_hauls() }
}

test "a correction has a zero and its revision before the same number, and is read back" {
  revision = each(1..=99)
  corrected = Header { ..header, revision }
  number = message_of(small_tables(), header, two_hauls())[1..]
  message = message_of(small_tables(), corrected, two_hauls())
  expect message == concat([[7, 0, u8(revision)], number])
  expect unpack(small_tables(), message) == Record { header: corrected, hauls: two_hauls() }
}

test "a tag that names no correction, or is repeated, or has padding after it, is damaged" {
  number = message_of(small_tables(), header, two_hauls())[1..]
  opening: List<u8> =
    each([7, 0, 0], [7, 0, 100], [7, 0, 255], [7, 0, 1, 0], [7, 0, 1, 0, 1], [0x87, 0, 0, 1])
  expect unpack(small_tables(), opening + number) fails :damaged
  expect unpack(small_tables(), [7, 0, 1]) fails :damaged
}

test "a message for another version is refused, even if the tables are otherwise the same" {
  // 135 and 263 have the same lowest seven bits as 7.
  version = each(u64(0), 6, 8, 135, 263, u64.max_value())
  other = Tables.new(Definition { ..small_definition(), version })
  message = message_of(other, Header { ..header, revision: each(0, 1) }, two_hauls())
  expect unpack(other, message) succeeds
  expect unpack(small_tables(), message) fails problem and problem == :other_version(version)
}

test "what follows another version's mark makes no difference" (rest: List<u8>) {
  expect unpack(small_tables(), concat([[8], rest])) fails :other_version(8)
}

test "a message with no mark or no number is damaged" {
  expect unpack(small_tables(), each(List<u8>(), [0x87], [7], [7, 0], [7, 1])) fails :damaged
}

test "a mark that has over 64 bits is damaged, and isn't read as its lowest 64" {
  number = message_of(small_tables(), header, two_hauls())[1..]
  mark = concat([[each(0x87, 0x88)], List.filled(each(8, 9), u8(0x80)), [2]])
  expect unpack(small_tables(), mark + number) fails :damaged
}

test "a message whose mark or number is padded is damaged" {
  number = message_of(small_tables(), header, two_hauls())[1..]
  expect unpack(small_tables(), concat([[7], number])) succeeds

  padded: List<u8> = each([0x87, 0], [0x87, 0x80, 0], [7, 0], [7, 0, 0])
  expect unpack(small_tables(), padded + number) fails :damaged
}

test "another version's mark is named even if it's padded" {
  expect unpack(small_tables(), [0x88, 0, 1]) fails :other_version(8)
}

test "a mark that's padded past 10 bytes is damaged" {
  padding: List<u8> = [0x80, 0x80, 0x80, 0x80, 0x80, 0x80, 0x80, 0x80]
  expect unpack(small_tables(), concat([[0x88], padding, [0, 1]])) fails :other_version(8)
  expect unpack(small_tables(), concat([[0x88], padding, [0x80, 0, 1]])) fails :damaged
}

test "a message with more hauls than its report has left is damaged" {
  last = Header { ..header, first_haul: 4 }
  expect unpack(small_tables(), message_of(small_tables(), last, two_hauls())) fails :damaged
}

test "only a day with no hauls has a message with none" {
  quiet = Header { ..header, haul_count: 0, first_haul: 0 }
  expect unpack(small_tables(), message_of(small_tables(), quiet, []))
    == Record { header: quiet, hauls: [] }

  expect unpack(small_tables(), message_of(small_tables(), header, [])) fails :damaged
}

test "a list that repeats a species, or is out of order, is damaged" {
  var body = Number.new()
  body.push_all([0, 0, 2, 2, each(1, 2), 0, 0], [3, 2, 4, 5, 5, 5000, 5000])
  expect unpack(small_tables(), seal(small_tables(), header, body)) fails :damaged
}

test "a mask where a list would be shorter is damaged" {
  var list = Number.new(), mask = Number.new()
  list.push_all([1, 1, 1, 0, 1233], [3, 2, 4, 5, 10_000])
  mask.push_all([1, 1, 3, 0b00001, 1233], [3, 2, 4, 32, 10_000])
  expect unpack(small_tables(), seal(small_tables(), header, list)).hauls
    == [haul_of([(cod, 1234)])]
  expect unpack(small_tables(), seal(small_tables(), header, mask)) fails :damaged
}
