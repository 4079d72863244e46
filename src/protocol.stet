// The text of the datagrams. README.md describes it.
import ./decision { Decision }
import ./dispatcher { Answer, Report }
import ./id { is_id }
import ./trip { Request }

// Stands in a reply for an id that couldn't be read.
const unknown_id = "?"

pub type Command = ride(id: Text, request: Request) | report | malformed(id: Text)

// Returns none for a datagram that isn't meant for this server. That includes every reply, so that
// two servers can't be made to answer each other forever.
pub fn parse(datagram: [u8]) -> Command? {
  words = datagram.utf8_lossy().words().map(word => copy word)
  match words {
    ["ride", id, ..] if is_id(id) => {
      :ride(id, parse_request(words[2..]) else return :malformed(id))
    }
    ["ride", ..] => :malformed(unknown_id)
    ["report"] => :report
    else => none
  }
}

fn parse_request(words: [Text]) -> Request? {
  name = (try words.last()).strip_prefix("@") else return parse_numbers(words)
  if not is_id(name) { return none }
  Request { ..try parse_numbers(words[..words.size - 1]), keypad: name }
}

fn parse_numbers(words: [Text]) -> Request? {
  var numbers = List<Int>()
  for word in words { numbers.push(try word.to_int()) }

  match numbers {
    [time, from, to, people] => Request { time, from, to, people }
    [time, from, to, people, wheelchairs] => Request { time, from, to, people, wheelchairs }
    else => none
  }
}

pub fn answer_text(id: Str, answer: Answer) -> Text {
  match answer {
    :decided(decision) => decision_text(id, decision)
    :id_reused => refusal_text(id, "id_reused")
    :full => refusal_text(id, "full")
  }
}

fn decision_text(id: Str, decision: Decision) -> Text {
  match decision {
    :assigned(car, wait) => "assigned {id} {Char(u8('A' + car))} {wait}\n"
    :flawed(flaw) => refusal_text(id, flaw.name)
    :no_such_keypad => refusal_text(id, "no_such_keypad")
    :too_far_ahead => refusal_text(id, "too_far_ahead")
    :too_far_behind => refusal_text(id, "too_far_behind")
    :busy => refusal_text(id, "busy")
  }
}

pub fn refusal_text(id: Str, reason: Str) -> Text { "refused {id} {reason}\n" }

pub fn report_text(report: Report) -> Text {
  tally = report.tally
  "totals people={tally.people} mean_wait={tally.mean_wait()} longest_wait={tally.longest_wait}"
    + " mean_journey={tally.mean_journey()} longest_delay={tally.longest_delay}"
    + " refused={report.refused} skipped={report.skipped}\n"
}
