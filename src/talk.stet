// Handles one connection. It answers the lines that have arrived, tries one region, and repeats.
import cores
import net
import tasks
import server/listener
import ./catalog { Catalog }
import ./labels { Roster }
import ./matching { is_match_of }
import ./protocol { Name, Notice, Question }
import ./questions { Kept, reply_to, roster_of }
import ./regions { region_at }
import ./session { Session }

const max_line_size = 256 << 10     // Over ten thousand stars fit.
const bytes_per_search = 170 << 10  // as measured, with a thousand stars
const bytes_per_kept = 102 << 10    // ample for such a picture's match and its roster
const max_lines_in_a_row = 1024     // A full batch of pictures fits, with a few hints for each.
const max_silence = 60s
const never_woken = tasks.Notify.new()

pub const options: listener.Options = listener.Options {
  read_timeout: max_silence,
  shutdown_timeout: 4s,
  files_per_connection: 0,
  memory_per_connection: session.max_searches * bytes_per_search
    + session.max_kept * bytes_per_kept
    + 16 * max_line_size,
}

pub fn handle_connection(edit connection: listener.Connection, catalog: Catalog) {
  // Answers come only from turns, and no turn goes unreported.
  claim never uses session.Session.take_turn except [try_one_region]
  claim before Notice.text(notice) {
    if notice is :solved(_, _) | :unsolved(_) {
      last search_next_region returned notices and any sent in notices { identical(sent, notice) }
    }
  }

  var session = Session(), lines_in_a_row = 0
  loop {
    // A line that came with no search under way kept none waiting.
    if not session.is_busy() { lines_in_a_row = 0 }

    connection.mark_idle()
    arrived = next_line(edit connection, session.is_busy()) catch :closed { break }
    if arrived is some(line) {
      // The client may be speaking some other protocol, so anything but a command ends the talk.
      reply = answer(edit session, catalog, line)
        else return connection.send("bye that isn't a command\n")
      connection.send(reply.text())
      lines_in_a_row += 1
      if lines_in_a_row < max_lines_in_a_row { continue }

      // Lines go first, so that a hint acts at once, but they mustn't starve the searches.
      give_each_a_turn(edit connection, edit session, catalog)
    } else {
      try_one_region(edit connection, edit session, catalog)
    }

    lines_in_a_row = 0
  }

  // A client that has finished sending may still be listening. If it has gone, a notice fails.
  while session.is_busy() { give_each_a_turn(edit connection, edit session, catalog) }
}

fn give_each_a_turn(edit connection: listener.Connection, edit session: Session, catalog: Catalog) {
  for _ in 0..session.searches.size {
    connection.mark_idle()
    if listener.is_draining() { fail listener.EndReason.draining }
    try_one_region(edit connection, edit session, catalog)
  }
}

fn try_one_region(edit connection: listener.Connection, edit session: Session, catalog: Catalog) {
  // It takes one turn, and sends that turn's notices once.
  claim if succeeds {
    search_next_region.calls.size == 1 and listener.Connection.send.calls.size == 1
  }

  claim before listener.Connection.send(_, bytes) {
    last search_next_region returned notices and bytes == protocol.text_of(notices)
  }

  claim before search_next_region(given, known) {
    identical(given, old session) and identical(known, catalog)
  }

  notices = search_next_region(edit session, catalog)
  connection.send(protocol.text_of(notices))

  // `send` holds its bytes back while part of the next line has arrived.
  connection.flush()
}

fn search_next_region(edit session: Session, catalog: Catalog) -> List<Notice> {
  require session.is_busy()
  spec first = old session.searches[0]

  // The answer is whatever the first search's next region holds for that search's own picture.
  claim if succeeds {
    match first.target.search_region(catalog, first.itinerary.waiting[0]) {
      some(found) => result.last() is some(:solved(_, told)) and identical(told, found)
      none => result.last() is not some(:solved(_, _))
    }
  }

  // Nobody is told of another picture's stars, or of stars that the catalog doesn't have.
  claim if succeeds {
    every notice in result {
      if notice is :solved(name, found) {
        name == first.name and is_match_of(found, catalog, first.target.picture)
      }
    }
  }

  // Nobody is told "unsolved" while some star's region has yet to be searched.
  claim if succeeds and result.last() is some(:unsolved(_)) {
    every star in catalog.stars {
      first.itinerary.tried.has(region_at(star.place))
        or region_at(star.place) == first.itinerary.waiting[0]
    }
  }

  session.take_turn((target, region) => {
    cores.compute(() => target.search_region(catalog, region)) else fail listener.EndReason.aborted
  })
}

// While there's searching to do, this doesn't wait, and returns none if no line has arrived.
fn next_line(edit connection: listener.Connection, is_busy: Bool) -> List<u8>? {
  // A client that's waiting for its answers isn't idle, however long they take.
  connection.idle_timeout = if is_busy { forever } else { max_silence }
  if not is_busy { return connection.read_line(max_line_size) }
  connection.read_line_or(max_line_size, never_woken, () => true)
}

// Returns none if the line isn't a command.
fn answer(edit session: Session, catalog: Catalog, line: [u8]) -> Notice? {
  claim if succeeds { result is not some(:solved(_, _) | :unsolved(_)) }

  // The session gets each request as it was read, and the client gets the session's reply.
  claim before protocol.parse_command(given) { given == line }
  claim before Session.handle(_, handled) {
    last protocol.parse_command returned parsed
      and parsed is :request(request)
      and identical(request, handled)
  }

  claim before answer_question(_, known, name, question) {
    identical(known, catalog)
      and last protocol.parse_command returned parsed
      and parsed is :question(named, asked)
      and named == name
      and identical(asked, question)
  }

  claim after protocol.parse_command(_) returned _ {
    Session.handle called or answer_question called
  }

  claim Session.handle.calls.size + answer_question.calls.size <= 1
  claim if last Session.handle returned reply {
    succeeds and result is some(told) and identical(told, reply)
  }

  claim if last answer_question returned reply {
    succeeds and result is some(told) and identical(told, reply)
  }

  claim if Session.handle never called and answer_question never called {
    identical(session, old session)
  }

  command = protocol.parse_command(line) catch e {
    return match e {
      :bad_values(notice) => notice
      :not_a_command => none
    }
  }

  match take command {
    :request(request) => session.handle(request)
    :question(name, question) => answer_question(edit session, catalog, name, question)
  }
}

// Finds the kept picture, and has its reply worked out on another core, so that it doesn't hold up
// other connections.
fn answer_question(
  edit session: Session,
  catalog: Catalog,
  name: Name,
  question: Question,
) -> Notice {
  claim if succeeds { result is not (:solved(_, _) | :unsolved(_)) }

  // The reply is that of the picture that's kept under this name, whatever was asked before.
  claim if succeeds {
    every kept in old session.kept {
      if kept.name == name {
        identical(
          result,
          reply_to(question, Kept { ..kept, roster: roster_of(kept, catalog) }, catalog),
        )
      }
    }
  }

  claim if every kept in old session.kept { kept.name != name } {
    succeeds and result is :ignored(told, _) and told == name
  }

  // It changes no search, and no later answer: the same matches and rosters are kept, in order.
  claim identical(session.searches, old session.searches)
  claim session.kept.size == (old session.kept).size
  claim every at, before in old session.kept {
    session.kept[at].name == before.name
      and identical(session.kept[at].found, before.found)
      and identical(roster_of(session.kept[at], catalog), roster_of(before, catalog))
  }

  at = session.kept.find_where(kept => kept.name == name)
    else return :ignored(name, "no such picture is kept")

  if question is :which(_) and session.kept[at].roster is none {
    roster = cores.compute(() => Roster(session.kept[at].found, catalog))
      else fail listener.EndReason.aborted
    session.save_roster(at, roster)
  }

  cores.compute(() => reply_to(question, session.kept[at], catalog))
    else fail listener.EndReason.aborted
}

// The listener calls this whenever a connection ends, unless handle_connection returned normally.
pub fn send_goodbye(socket: net.Conn, reason: listener.EndReason) {
  why = match reason {
    :full => "the server is full"
    :draining => "the server is shutting down"
    :idle => "you were silent for too long"
    :too_long => "that line is too long"
    :stopped(_) | :closed | :aborted => return
  }

  _ = Net.write(socket, "bye {why}\n")
}
