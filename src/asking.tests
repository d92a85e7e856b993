// The ways in which the tests ask something of the program.
import ./glossary { Glossary }
import ./phrase
import ./protocol
import ./shipped
import ./tables { Tables }

// Returns the reply to a request, without its tag.
pub fn ask_with(loaded: Tables, request: Str) -> Text {
  reply = protocol.reply_to(loaded, "7 {request}") else panic("there was no reply")
  reply.strip_prefix("7 ") else panic("the reply has another tag")
}

pub fn ask(request: Str) -> Text { ask_with(shipped.loaded(), request) }

// Returns a `feast` reply in brief: its code if it's refused, and then each line as its Swedish
// date or "absent", and its name.
pub fn look_up_with(loaded: Tables, year: Int, text: Str) -> List<Text> {
  ask_with(loaded, "feast {year} {text}").lines().filter_map(line => match line.split('\t').list() {
    ["date", date, _, _, name] => "{date} {name}"
    ["absent", name, _] => "absent {name}"
    else => copy try line.strip_prefix("refused ")
  })
}

pub fn look_up(year: Int, text: Str) -> List<Text> { look_up_with(shipped.loaded(), year, text) }

// Returns the names of a phrase's readings, sorted. Words that name no day have none, but an
// unknown word still fails.
pub fn readings(known: Glossary, text: Str) -> List<Text> {
  found = phrase.read(known, text) catch :unreadable { [] }
  found.map(reading => reading.name()).sorted()
}

// Returns the names that are in either list, as `readings` would give them.
pub fn union(first: [Text], second: [Text]) -> List<Text> { Set.of(first + second).keys().sorted() }
