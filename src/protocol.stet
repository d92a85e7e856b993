// Turns a request's datagram into its reply: the tag, the command and the limits on size. README.md
// describes both, and commands.stet answers each command.
import ./commands { answer_feast, answer_modern, answer_swedish }
import ./refusals { Refusal }
import ./tables { Tables }

pub const max_request_size = 1024
const max_reply_size = 65_507  // the most that a datagram can hold
const max_tag_size = 64

type Command = feast | swedish | modern

// The client chooses the tag, and uses it to tell which request a reply belongs to.
type Request { tag: Str, command: Command, argument: [u8] }

// Returns none for anything but a tag and a known command, which includes every reply. Two servers
// that replied to each other's refusals would never stop.
pub fn reply_to(tables: Tables, datagram: [u8]) -> Text? {
  claim never panics
  claim (result is not none) == (parse_request(datagram) is not none)
  claim if result is some(reply) { reply.size <= 65_507 }

  // The whole answer is sent under the request's tag. Only its size can get it refused.
  claim if parse_request(datagram) is some(request) and result is some(reply) {
    if answer(tables, request) returns lines {
      whole = ok_bytes(request.tag, lines)
      if whole.size <= 65_507 { reply.bytes == whole } else { is_refusal(reply, request.tag) }
    } else {
      is_refusal(reply, request.tag)
    }
  }

  request = try parse_request(datagram)
  reply = ok_reply(request.tag, answer(tables, request)) catch refusal {
    refusal_reply(request.tag, refusal)
  }

  if reply.size <= max_reply_size { return reply }

  // A reply that was cut short would hide some of the readings.
  refusal_reply(request.tag, refusals.too_long())
}

spec fn ok_bytes(tag: [u8], lines: [Text]) -> [u8] {
  tag + " ok\n".bytes + lines.flat_map(line => line.bytes + ['\n'])
}

spec fn is_refusal(reply: [u8], tag: [u8]) -> Bool { (tag + " refused ".bytes).is_prefix_of(reply) }

fn ok_reply(tag: Str, lines: [Text]) -> Text {
  claim result.bytes == ok_bytes(tag, lines)

  var reply = "{tag} ok\n"
  for line in lines { reply.add("{line}\n") }
  reply
}

fn refusal_reply(tag: Str, refusal: Refusal) -> Text {
  "{tag} refused {refusal.reason.code}\n{refusal.message}\n"
}

fn parse_request(datagram: [u8]) -> Request? {
  // The tag is the whole of the first word, so no two tags get the same one back.
  claim if result is some(Request { tag, .. }) {
    sent = datagram.trim()
    1 <= tag.size <= 64
      and tag.bytes.is_prefix_of(sent)
      and sent.get(tag.size) is some(next)
      and next.is_space()
      and every byte in tag.bytes { '!' <= byte <= '~' }
  }

  (tag, rest) = split_first_word(datagram)
  (command, argument) = split_first_word(rest)
  if tag.size > max_tag_size or not tag.all(byte => byte is '!'..='~') { return none }
  Request { tag: try tag.utf8(), command: try Command.from_name(try command.utf8()), argument }
}

fn split_first_word(bytes: [u8]) -> ([u8], [u8]) {
  trimmed = bytes.trim()
  end = trimmed.find_where(byte => byte.is_space()) else trimmed.size
  (trimmed[..end], trimmed[end..].trim())
}

fn answer(tables: Tables, request: Request) -> List<Text> fails Refusal {
  claim if request.argument.utf8() is some(argument) {
    match request.command {
      :feast => if answer_feast(tables, argument) returns lines {
        succeeds and result == lines
      } else {
        fails
      }
      :swedish => if answer_swedish(tables, argument) returns lines {
        succeeds and result == lines
      } else {
        fails
      }
      :modern => if answer_modern(tables, argument) returns lines {
        succeeds and result == lines
      } else {
        fails
      }
    }
  }

  argument = request.argument.utf8() else fail refusals.not_utf8()
  match request.command {
    :feast => answer_feast(tables, argument)
    :swedish => answer_swedish(tables, argument)
    :modern => answer_modern(tables, argument)
  }
}
