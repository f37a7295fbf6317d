// Books that earlier releases saved. Each is a file from data/, as a scene left it.
import server/scenarios { kill, start, wait, write_file }
import ./account { signed_in }
import ./helpers { Brewery }
import ./pubs

pub type OlderBook =
  // Senders of invitations weren't saved. Max and Mo are managers, Bo is a rep, and Max has invited
  // Cy as a manager. It's from a scene's first minutes, and Cy's link lasts a week.
  | before_inviters
  // Beers weren't followed. At the Black Bull, Ann won tap 1 from Crown, and on March 29th Crown
  // was found in place of our Drover. That then showed as a win for Ann and a loss for "No pitch".
  | before_moves
  // Pitches couldn't be handed over. On March 1st Ann pitched Curlew for tap 1 and won tap 2 with
  // Drover, and a visit on March 29th counted that.
  | before_handovers
  // It has rivals' beers named "-" and "Curlew" with U+2800 after it, a second Fleece with that
  // too, and a pub named "...". Bo is called "No pitch". He and Ann each have a counted win, and
  // her last visit, on March 29th, showed that hers was lost. One visit and one result had been
  // taken back.
  | with_odd_names

const files = embed "older_books/"

// Restarts the server on this book, once the scene's clock has passed its last change.
pub fn open_older_book(book: OlderBook) {
  (file_name, days_later) = if book is :before_inviters { ("state.0", 2) } else { ("state.1", 29) }
  (_, bytes) = files.first_where(((name, _)) => name == "{book.name}.bin") else panic("it's there")
  kill()
  wait(24h * days_later)
  write_file("older/{file_name}", bytes)
  start(["DATA=older"])
}

// Opens a book that has Ann and Bo, and signs everyone in. `fleece` is its first pub.
pub fn older_brewery(book: OlderBook) -> Brewery {
  open_older_book(book)
  (manager, ann, bo) = (signed_in("manager"), signed_in("Ann"), signed_in("Bo"))
  Brewery { manager, ann, bo, fleece: ann.send(Server.pubs.list())[0].id }
}
