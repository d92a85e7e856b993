// Runs the built server on real sockets, with the shipped tables, the largest requests and many
// forms at once.
import exec
import io
import net
import settings
import tasks
import unix

const tables = embed "../tables/"

fn ask(port: net.Port, request: Str) -> Text {
  :ok(socket) = Udp.connect("127.0.0.1", port) else panic("there's no socket to spare")
  if Udp.write(socket, request) is not :sent { panic("couldn't send {request}") }
  var reply = List<u8>()
  outcome = tasks.limit_waits(10s, () => Udp.receive(socket, edit reply, 65_507))
  if outcome is not :ok(_, _) { panic("there was no reply to {request}") }
  reply.utf8_lossy()
}

fn check(port: net.Port, request: Str, expected: Str) {
  reply = ask(port, request)
  if reply != expected { panic("{request} was answered with {reply}") }
}

fn check_largest_requests(port: net.Port) {
  names = "name\tFriday after St Matthias\nname\tFriday after Sexagesima\n"
  leap_day = "1 ok\ndate\t1712-02-30\tFriday\t1712-03-11\n{names}"
  check(port, "1 swedish 1712-02-30".pad_end(1024), leap_day)
  check(port, "1 modern 1712-03-11".pad_end(1024), leap_day)

  // Each "p" has three meanings, so trying every combination would never end.
  unreadable = "1 refused unreadable\nthose words don't name a day\n"
  check(port, "1 feast 1720 {"p.".repeat(505)}", unreadable)

  // Fillers keep every reading open to the last word.
  check(port, "1 feast 1720 D. 2 P. {"s.".repeat(501)}", ask(port, "1 feast 1720 D. 2 P."))
  check(port, "1 feast 1790 D. Mar. {"s.".repeat(501)}", ask(port, "1 feast 1790 D. Mar."))

  // Each of many readings is counted from in three years.
  counted = "1 feast 1790 Fer. 2 p. D. Mar."
  check(port, "{counted} {"s.".repeat(496)}", ask(port, counted))

  // A plain date stays open to the last word too, beside the feasts that "Mar." can be.
  plain = "1 ok\ndate\t1712-02-30\tFriday\t1712-03-11\t30 February\n"
  check(port, "1 feast 1712 d. 30 {"s.".repeat(500)}Febr.", plain)
  check(port, "1 feast 1790 D. 1 Mar. {"s.".repeat(500)}", ask(port, "1 feast 1790 D. 1 Mar."))

  // "D." keeps it open both as a Sunday and as any day.
  last = "1 ok\ndate\t1753-02-17\tWednesday\t1753-02-28\t17 February\n"
  check(port, "1 feast 1753 d. ult. {"s.".repeat(499)}Febr.", last)

  // Each "Octava" can be a number, a count or, after "in", an "after".
  check(port, "1 feast 1720 {"in Octava ".repeat(101)}", unreadable)

  // Every other word is an ending after a colon.
  check(port, "1 feast 1720 {"3:e".repeat(337)}", unreadable)
  check(port, "1 feast 1720 {"i:e ".repeat(252)}", unreadable)
  check(port, "1 feast 1720 {"13:de dag Jul ".repeat(72)}", unreadable)
}

// Each year's form looks up a Sunday, and then looks up its modern date in reverse.
fn check_year(port: net.Port, year: Int) {
  reply = ask(port, "{year} feast {year} Dom. 3 p. Trin.")
  ["date", date, "Sunday", modern, _] = reply.trim_prefix("{year} ok\n").split('\t').list()[..]
    else panic("{year} was answered with {reply}")
  reverse = ask(port, "{year} modern {modern}")
  if not reverse.starts_with("{year} ok\ndate\t{date}\tSunday\t{modern}\n")
      or not reverse.contains("name\t3rd Sunday after Trinity\n") {
    panic("{modern} was answered with {reverse}")
  }
}

fn main() {
  program = Env.get("PROGRAM") else panic("PROGRAM isn't set")
  port = settings.port("PORT") else panic("PORT isn't set")
  folder: Path = "tables"
  io.make_folders(folder)
  for (name, bytes) in tables {
    io.save(folder.inside(name) else panic("{name} is a plain name"), bytes)
  }

  command = exec.any_program(program, ["--listen", "127.0.0.1:{port}", "--tables", "tables"])
  :started(server) = exec.start(command, exec.Start { output: :pipe, error: :inherit })
    else panic("the server didn't start")
  if Exec.stream(server, :output)?.next() is none { panic("the server didn't start") }

  check_largest_requests(port)
  _ = tasks.map_index(301, max_tasks: 50, i => check_year(port, 1600 + i))

  // On Windows, :term is a kill.
  stopped = exec.stop(server, :term, 10s)
  if stopped is not :exited(0) and Process.system() is not :windows {
    panic("the server didn't stop cleanly")
  }
}
