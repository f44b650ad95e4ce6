// Parses requests and words replies. README.md describes the protocol.
import ./notes { Based, Key, Note, Number, Others, Value, Version, VersionId }
import ./refusal { Refusal }
import ./status { Status }

// The longest request is a CHECK of 1,000 notes, which are about 10 KB each at their largest.
pub const max_line_size = 10 << 20

// ## Requests

pub type Request = write(Write) | query(Query)

pub type Write =
  | prepare(key: Key, version: Version)
  | commit(VersionId)
  | commit_based(Based)
  | abort(VersionId)

pub type Seconds = Int where 0 <= it <= 1_000_000_000

// These save nothing.
pub type Query =
  | pending(after: VersionId?)
  | stale(min_age: Seconds, after: VersionId?)
  | status(VersionId)
  | open
  | get(Key)
  | check(gathered: List<Note>)
  | fetch(VersionId)
  | close

pub fn parse(line: [u8]) -> Request fails Refusal {
  claim if succeeds and result is :query(:check(gathered)) { notes.has_one_note_each(gathered) }

  (command, rest) = line.cut(' ')
  match command.utf8() else fail Refusal.unknown {
    "PREPARE" => :write(parse_prepare(required(rest)))
    "COMMIT" => :write(parse_commit(required(rest)))
    "ABORT" => :write(:abort(parse_held_id(required(rest))))
    "PENDING" => :query(:pending(if rest is none { none } else { parse_id(required(rest)) }))
    "STALE" => :query(parse_stale(required(rest)))
    "STATUS" => :query(:status(parse_held_id(required(rest))))
    "OPEN" => if rest is none { :query(:open) } else { fail Refusal.bad }
    "GET" => :query(:get(parse_key(required(rest))))
    "CHECK" => :query(:check(parse_gathered(required(rest))))
    "FETCH" => :query(:fetch(parse_held_id(required(rest))))
    "CLOSE" => if rest is none { :query(:close) } else { fail Refusal.bad }
    else => fail Refusal.unknown
  }
}

// A web page can make its visitor's browser begin a connection like this, as in
// "PREPARE /a@1 HTTP/1.1". Nothing else that a browser begins with is a command.
pub fn is_from_browser(line: [u8]) -> Bool {
  (target, version) = (line.cut(' ').1 else return false).cut(' ')
  target.starts_with("/") and version == "HTTP/1.1".bytes
}

fn required(arguments: [u8]?) -> Str { arguments?.utf8() else fail Refusal.bad }

fn parse_prepare(arguments: Str) -> Write {
  (word, rest) = arguments.cut(' ')
  Note { key, number, others } = parse_note(word)
  if number == 0 { fail Refusal.bad }
  value = Value.of(rest else fail Refusal.bad) else fail Refusal.bad
  :prepare(key, Version { number, others, value })
}

fn parse_commit(arguments: Str) -> Write {
  (word, rest) = arguments.cut(' ')
  (key, number) = parse_held_id(word)
  digits = rest else return :commit((key, number))
  base = digits.parse_digits(10) else fail Refusal.bad
  if base >= number { fail Refusal.bad }
  :commit_based(Based { id: (key, number), base })
}

fn parse_stale(arguments: Str) -> Query {
  (digits, rest) = arguments.cut(' ')
  min_age = Seconds.of(digits.parse_digits(10) else fail Refusal.bad) else fail Refusal.bad
  :stale(min_age, if rest is some(word) { parse_id(word) } else { none })
}

// A set has one version of each record, and a record that was never committed has no other parts.
fn parse_gathered(arguments: Str) -> List<Note> {
  claim if succeeds { notes.has_one_note_each(result) }

  var gathered = List<Note>(), keys = Set<Key>()
  for word in arguments.split(' ') {
    // Without these, the proof takes a long search.
    invariant notes.has_one_note_each(gathered)
    invariant every earlier in gathered { keys.has(earlier.key) }

    if gathered.size == notes.max_records_per_read { fail Refusal.bad }
    note = parse_note(word)
    if not keys.add(note.key) { fail Refusal.bad }
    if note.number == 0 and not note.others.is_empty() { fail Refusal.bad }
    gathered.push(note)
  }

  gathered
}

// Reads a word such as "header/7@12+boxes/7+dest/7".
fn parse_note(word: Str) -> Note {
  (id, rest) = word.cut('+')
  (key, number) = parse_id(id)
  var others: Others = []
  if rest is some(names) {
    for name in names.split('+') {
      if others.size == notes.max_records_per_update - 1 { fail Refusal.bad }
      others.push(parse_key(name))
    }
  }

  Note { key, number, others }
}

// Reads a word such as "header/7@12".
fn parse_id(word: Str) -> VersionId {
  (key, digits) = word.cut('@')
  number = digits?.parse_digits(10) else fail Refusal.bad
  (parse_key(key), number)
}

// The same, where version 0 makes no sense because no shard holds it.
fn parse_held_id(word: Str) -> VersionId {
  (key, number) = parse_id(word)
  if number == 0 { fail Refusal.bad }
  (key, number)
}

fn parse_key(word: Str) -> Key { Key.of(word) else fail Refusal.bad }

// ## Replies

pub const ok_reply = "OK"
pub const changed_reply = "ERR changed"
pub const down_reply = "ERR down"
pub const busy_reply = "ERR busy"
pub const too_long_reply = "ERR too_long"

pub fn refusal_reply(reason: Refusal) -> Text { "ERR {reason.name}" }

// `current` is the number that the record is at after the commit.
pub fn commit_reply(key: Key, current: Number) -> Text { "OK {key}@{current}" }

// The version's note, and then its value. A record with no version has just a note.
pub fn version_reply(key: Key, found: Version?) -> Text {
  version = found else return "OK {key}@0"
  reply_before_value(key, version) + version.value
}

pub fn reply_before_value(key: Key, version: Version) -> Text {
  var reply = "OK {key}@{version.number}"
  for other in version.others { reply.add("+{other}") }
  reply + " "
}

pub fn check_reply(to_fetch: [VersionId]) -> Text {
  if to_fetch.is_empty() { "OK whole" } else { "OK torn{words_for(to_fetch)}" }
}

// This answers PENDING and STALE.
pub fn page_reply(page: [VersionId]) -> Text { "OK{words_for(page)}" }

// Only a prepared version has an age.
pub fn status_reply(status: Status, age: Int?) -> Text {
  word = if status is :unseen { "none" } else { status.name }
  if age is some(seconds) { "OK {word} {seconds}" } else { "OK {word}" }
}

// Each one follows a space, in the form that FETCH takes.
fn words_for(ids: [VersionId]) -> Text { ids.map(((key, number)) => " {key}@{number}").join("") }
