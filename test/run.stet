// Fills the built server with players, who all ask for the largest replies at once, while one more
// floods it and never reads. PROGRAM is the server, and PORT is free.
import exec
import net
import settings
import tasks

const seats = 100

// Reads until `marker` arrives, and returns all that came.
fn read_until(client: net.Conn, marker: Str) -> Text {
  var text = ""
  while not text.contains(marker) {
    text.add((client.next() else panic("the server hung up before \"{marker}\"")).utf8_lossy())
  }

  text
}

// Keeps a player at the gate, even after a tag, until they have all their breath.
fn get_breath(client: net.Conn) {
  loop {
    client.add("go gate\nlook\nhelp\n".bytes)
    if read_until(client, "see the scores, or go home").contains("Breath 100,") { return }
    _ = tasks.sleep(100ms)
  }
}

fn main() {
  program = Env.get("PROGRAM") else panic("PROGRAM isn't set")
  port = settings.port("PORT") else panic("PORT isn't set")
  command = exec.any_program(program, ["--listen", "127.0.0.1:{port}", "--seed", "1"])
  :started(server) = exec.start(command, exec.Start { output: :pipe, error: :inherit })
    else panic("the server didn't start")
  if Exec.stream(server, :output)?.next() is none { panic("the server didn't start") }

  var clients = List<net.Conn>()
  for seat in 0..seats {
    client = net.connect("127.0.0.1", port)
    client.add("player{Char(u8('a' + seat / 10))}{Char(u8('a' + seat % 10))}\r\n".bytes)
    _ = read_until(client, "Welcome")
    if seat == 0 { get_breath(client) }
    clients.push(client)
  }

  _ = read_until(net.connect("127.0.0.1", port), "The playground is full.")

  flooder = clients.pop() else panic("there are clients")
  flooder.add("map\n".repeat(5000).bytes)

  // They're all still at the gate, in earshot of the longest rule that there can be.
  wording = "everybody who is not on the climbing frame and not on the tarmac and not on the grass "
    + "must hand over the ball while not standing still unless hopping or out of breath"
  clients[0].add("shout {wording}\n".bytes)
  quotation = ", \"{wording}\""
  heard = clients.map(client => read_until(client, quotation))
  number = heard[0].cut_text(quotation).0.words().last() else panic("the rule has no number")

  requests = "map\nlook\nwho\nrules\nask playeraa\nask\ninsist\ntrace {number}\nfetch\nhelp\n"
  for client in clients { client.add(requests.bytes) }
  for seat, client in clients {
    replies = read_until(client, "see the scores, or go home")
    asked = if seat == 0 { "Nobody else here is called that." } else { "Only Playeraa: " }
    for part in ["Playerjj", ". {wording}", asked, "children: rule {number}{quotation}"] {
      if not replies.contains(part) { panic("the reply with \"{part}\" is missing") }
    }
  }

  // The game hasn't stopped for any of that, so the shouter gets some breath back.
  loop {
    clients[0].add("look\nhelp\n".bytes)
    if not read_until(clients[0], "see the scores, or go home").contains("Breath 10,") { break }
  }

  if exec.stop(server, :term, 10s) is not :exited(0) { panic("the server didn't stop cleanly") }
  _ = read_until(clients[0], "The playground is closing.")
}
