// These tests run the real main on a simulated network and clock.
import server/scenarios { checkpoint, run_command, send_sigterm, udp_connect_to, wait, write_bytes }
import ./shipped { leap_day_reply }
import ./tables { Sources }

with scenarios

fn with_server(scenario: fn()) {
  sources = shipped.sources()
  scenarios.run(
    main,
    settings: ["--listen", "127.0.0.1:8090", "--tables", "tables", "--quota", "64"],
    files: files(sources),
    scenario,
  )
}

fn files(sources: Sources) -> List<(Str, [u8])> {
  [
    ("tables/calendar.csv", sources.calendar),
    ("tables/easter.csv", sources.easter),
    ("tables/feasts.csv", sources.feasts),
    ("tables/glossary.csv", sources.glossary),
  ]
}

// Sends a datagram, and returns the next one that arrives within a second, or else an empty text.
fn send(form: Str, request: Str) -> Text {
  udp_connect_to(form, 8090)
  write_bytes(form, request, 1s).bytes().utf8_lossy()
}

test "a request is answered, even after datagrams that aren't" {
  with_server(() => {
    expect send("form", "hello") == ""
    expect send("form", "1 swedish 1712-02-30".pad_end(1025)) == ""
    expect send("form", "2 swedish 1712-02-30".pad_end(1024)) == "2 {leap_day_reply}"
  })
}

test "forms that ask at once each get their own answer" {
  with_server(() => {
    replies = simulate(
      only: [],
      () => tasks.map_index(3, i => send("form-{i}", "{i} swedish 1800-04-0{i + 1}")),
    )
    for i, weekday in ["Tuesday", "Wednesday", "Thursday"] {
      names = "name\t{weekday} after 5th Sunday of Quadragesima\nname\t{weekday} after Judica\n"
      expect replies[i] == "{i} ok\ndate\t1800-04-0{i + 1}\t{weekday}\t1800-04-0{i + 1}\n{names}"
    }
  })
}

test "forms at one address share its quota, which fills up again" {
  request = "1 swedish 1712-02-30".pad_end(1024 - "1 {leap_day_reply}".size)
  with_server(() => {
    replies = tasks.map_index(150, i => send("form-{i}", request))
    expect replies.count(reply => reply == "1 {leap_day_reply}") == 128
    expect replies.count(reply => reply == "") == 22
    wait(1s)
    expect send("form-0", request) == "1 {leap_day_reply}"
  })
}

test "the quota is 256 KiB a second unless another is given" {
  scenarios.run(main, autostart: false, () => {
    expect run_command("--help").stdout.contains("(256 by default)")
  })
}

test "a reply is sent only if the quota has room for it as well as its request" {
  (request, reply) = ("1 swedish 1712-02-30", "1 {leap_day_reply}")
  is_short = each(false, true)
  room = request.size + reply.size - if is_short { 1 } else { 0 }

  // Blank datagrams use up the rest of the 128 KiB, and get no reply.
  datagrams = List.filled(127, " ".repeat(1024)) + [" ".repeat(1024 - room), request]
  with_server(() => {
    replies = tasks.map_index(datagrams.size, i => send("form-{i}", datagrams[i]))
    expect replies.join("") == if is_short { "" } else { reply }
  })
}

test "the server stops at once when it's told to" {
  with_server(() => {
    since = checkpoint()
    send_sigterm()
    expect since.exit_codes() == [0] and checkpoint().at - since.at < 1000
  })
}

test "a fault in a table stops the server from starting" {
  sources = Sources { ..shipped.sources(), easter: "easter\n1705-04-08\n" }
  scenarios.run(main, autostart: false, files: files(sources), () => {
    outcome = run_command("--listen 127.0.0.1:8090 --tables tables")
    expect outcome.exit_code == 1
    expect outcome.stderr.contains("easter.csv: 1705-04-08 wasn't a Sunday in Sweden")
  })
}
