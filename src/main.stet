// churchdates --listen HOST:PORT --tables FOLDER [--quota KIB]
//
// A UDP server that turns the feast days in old Swedish parish books into calendar dates.
import cli
import net
import serving
import tasks
import ./protocol
import ./quota { Quota }
import ./tables { Tables }

claim never uses Udp.reply except [handle_datagram]

data Options is cli.Cli {
  listen: net.Address,  // where the entry forms send their requests
  tables: cli.File,     // the folder that has the tables
  quota: Quota = 256,   // KiB a second that one address may send and be sent
}

data Datagram { sender: net.Peer, bytes: List<u8> }

fn next_datagram(socket: net.Socket) -> tasks.Next<Datagram> {
  var bytes = List<u8>()
  match Udp.receive(socket, edit bytes, protocol.max_request_size) {
    :ok(_, sender) => :ok(Datagram { sender, bytes })
    :refused | :timed_out => :not_yet
    :closed | :canceled | :malformed => :done
  }
}

// An address that's over its quota gets no reply, since even a refusal would add to a flood.
fn handle_datagram(socket: net.Socket, loaded: Tables, limit: Quota, datagram: Datagram) {
  // All that's sent is this request's reply, whole, once, and to its sender.
  claim Udp.reply.calls.size <= 1
  claim before Udp.reply(_, to, bytes) {
    to == datagram.sender
      and protocol.reply_to(loaded, datagram.bytes) is some(reply)
      and bytes == reply.bytes
  }

  // It's paid for first, and nothing but the quota holds it back.
  claim before Udp.reply(_, to, bytes) {
    last quota.spend(_, address, size) returned true
      and size == bytes.size
      and address == to.endpoint()?.address
  }

  claim if protocol.reply_to(loaded, datagram.bytes) is not none
      and not quota.spend returned false {
    Udp.reply called
  }

  sender = datagram.sender.endpoint() else panic("a UDP sender has an address")
  if not quota.spend(limit, sender.address, datagram.bytes.size) { return }
  reply = protocol.reply_to(loaded, datagram.bytes) else return
  if not quota.spend(limit, sender.address, reply.size) { return }

  // A reply that can't be sent is like one that's lost on the way: the form asks again.
  _ = Udp.reply(socket, datagram.sender, reply)
}

// Each datagram has a task of its own, so a panic would lose only that request. Returns true if it
// was canceled, and false if the socket failed.
fn serve(socket: net.Socket, loaded: Tables, limit: Quota) -> Bool {
  tasks.workers<Datagram>(
    limits: tasks.request_limits,
    () => next_datagram(socket),
    datagram => handle_datagram(socket, loaded, limit, datagram),
  )
  tasks.is_canceled()
}

// The exit code is 2 for a bad option, and 1 for any other failure.
fn main() {
  options = cli.read<Options>("churchdates")
  loaded = tables.load(options.tables.path())
  _serving = serving.begin()
  socket = net.listen_udp(options.listen.host, options.listen.port)
  port = net.LocalPort.of_socket(socket) else panic("a listening UDP socket has a port")
  Console.line("listening on {options.listen.line_with_port(port)}")
  was_told_to_stop = tasks.cancel_when(
    () => serve(socket, loaded, options.quota),
    () => { _ = Signal.wait_for_term() },
  )
  if not was_told_to_stop {
    Log.line("the socket failed")
    tasks.quit(1)
  }
}
