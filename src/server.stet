// Reads the server's one socket, and gives each transfer a task of its own. One more task answers
// all the questions.
import file_details
import io
import net
import tasks
import ./catalog { Partials }
import ./download
import ./link { Abandoned, Link, send_reply }
import ./partial
import ./questions { Batch, Desk, Question, Questions }
import ./resume
import ./storage
import ./tickets { Issuer, Tickets }
import ./transfers { Table, Transfers }
import ./upload
import ./wire { Answer, Rate, Refusal, Reply, Request, Ticket }

pub data Server { socket: net.Socket, folder: io.Folder, max_rate: Rate, max_partials: Size }

// A transfer that has a place in the table. If its task panics or runs out of memory, the cleanup
// frees that place.
unique type Job { client: net.Peer, ticket: Ticket, request: Request } cleanup abort(ticket)

fn abort(ticket: Ticket) { Transfers.end(ticket.number, :refused(:failed)) }

spec fn is_one_name(path: [u8]) -> Bool {
  path.size > 0
    and path != "."
    and path != ".."
    and every byte in path { byte is not '/' | '\\' | 0 }
}

// Returns once it's canceled or the socket fails.
pub fn Server.run(self) {
  // Whatever clients send, it only reads and adds files that are directly inside a folder, and only
  // changes or removes partials.
  claim never uses files except [
    io.Folder.read,
    io.Folder.save_new,
    io.Folder.sync,
    Disk.free_space,
    io.Folder.list_names,
    io.Folder.stat,
    file_details.metadata_in,
    file_details.metadata_of,
    io.Folder.open,
    io.Folder.open_to_write,
    io.Folder.remove,
    io.File.size,
    io.File.fail_if_changed,
    io.File.read_exact,
    io.File.write_at,
    io.File.resize,
  ]
  claim before io.Folder.read(_, path, _) { is_one_name(path) }
  claim before io.Folder.save_new(_, path, _, _, _) { is_one_name(path) }
  claim before io.Folder.open(_, path) { is_one_name(path) }
  claim before io.Folder.open_to_write(_, path, _, _, _) { partial.is_file_name(path) }
  claim before io.Folder.remove(_, path, _) { partial.is_file_name(path) }

  recovered = resume.recover(@folder, @max_partials)
  with Tickets = Issuer.new(),
      Transfers = Table.new(),
      Partials = recovered,
      Questions = Desk.new() {
    resume.with_upkeep(@folder, () => {
      tasks.cancel_when(() => @run_transfers(), () => @answer_questions())
    })
  }
}

fn Server.run_transfers(self) {
  claim before io.Folder.open(_, path) { partial.is_file_name(path) }

  tasks.workers<Job>(limits: tasks.request_limits, () => @next_job(), job => @run_job(job))
}

// It reads one file at a time, so all the questions together get no more turns than one transfer.
fn Server.answer_questions(self) {
  // It changes no file, opens no partial, and leaves the transfers and the catalog alone.
  claim never uses files except [files.read]
  claim before io.Folder.open(_, path) { not partial.is_file_name(path) }
  claim never uses Transfers
  claim never uses Partials

  tasks.workers<Batch>(
    max_tasks: 1,
    limits: tasks.request_limits,
    () => questions.question_arrived.wait_for_item(() => Questions.next_batch()),
    batch => @answer(batch),
  )
}

// Handles datagrams until one begins a transfer. Returning `:not_yet` after each of the others
// would make the pool pause, and hold the server to about a thousand a second.
fn Server.next_job(self) -> tasks.Next<Job> {
  loop {
    var datagram = List<u8>()
    match Udp.receive(@socket, edit datagram, wire.max_datagram_size) {
      :ok(_, sender) => if @handle_datagram(sender, datagram) is some(job) { return :ok(job) }
      :refused | :timed_out => return :not_yet
      :closed | :canceled | :malformed => return :done
    }
  }
}

// Only a request is answered, so two servers can't be set to answer each other forever.
fn Server.handle_datagram(self, sender: net.Peer, datagram: [u8]) -> Job? {
  // A request reaches the table only if its ticket is genuine for the sender's address and port.
  claim before Transfers.route(number, _, _, _) {
    last Tickets.is_genuine(checked, holder) returned true
      and checked.number == number
      and sender.endpoint() == holder
  }

  // It's counted under the sender's own origin, and is fresh only if its ticket is.
  claim before Transfers.route(number, is_fresh, origin, _) {
    sender.endpoint() is some(from)
      and origin == transfers.origin_of(from.address)
      and last Tickets.is_fresh(checked, _) returned answer
      and checked.number == number
      and answer == is_fresh
  }

  // A ticket is issued to the sender, and whatever is sent goes to the sender alone.
  claim before Tickets.issue(to, _) { sender.endpoint() == to }
  claim before Udp.reply(_, to, _) { to == sender }

  // Unless its ticket is genuine, it gets no more bytes than were sent in its name.
  claim Udp.reply.calls.size <= 1
  claim before Udp.reply(_, _, bytes) {
    bytes.size <= datagram.size or last Tickets.is_genuine returned true
  }

  // A question is kept as the sender asked it, and only if it's as long as any answer. It gets no
  // reply now if it may get one later, and it never reaches the table.
  claim before Questions.ask(question) {
    question.asker == sender
      and datagram.size >= wire.max_answer_size
      and wire.decode_request(datagram) == (question.ticket, :question(question.name))
  }

  claim Questions.ask.calls.size <= 1
  claim Udp.reply never called or not Questions.ask returned none
  claim before Transfers.route(_, _, _, request) { request is not :question(_) }

  // A transfer is for the sender too, and begins only if the table says so.
  claim if result is some(job) {
    job.client == sender
      and last Transfers.route(number, _, _, _) returned :start_task
      and number == job.ticket.number
  }

  (ticket, request) = try wire.decode_request(datagram)
  endpoint = sender.endpoint() else panic("a UDP sender has an address")
  now = Clock.monotonic()
  if request is :hello(nonce) {
    send_reply(@socket, sender, Tickets.issue(endpoint, now), :welcome(nonce))
    return none
  }

  if request is :question(name) {
    if take_question(ticket, sender, name) is some(reply) {
      send_reply(@socket, sender, ticket, reply)
    }

    return none
  }

  if not Tickets.is_genuine(ticket, endpoint) {
    send_reply(@socket, sender, ticket, :expired)
    return none
  }

  origin = transfers.origin_of(endpoint.address)
  match Transfers.route(ticket.number, Tickets.is_fresh(ticket, now), origin, request) {
    :start_task => return Job { client: sender, ticket, request }
    :answer(reply) => send_reply(@socket, sender, ticket, reply)
    :nothing => {}
  }

  none
}

// Returns the reply, if no file has to be read for it.
fn take_question(ticket: Ticket, asker: net.Peer, text: Str) -> Answer? {
  name = storage.parse_name(text) catch refusal { return :refused(refusal) }
  Questions.ask(Question { ticket, asker, name })
}

spec fn is_from_reading(name: Str, reply: Reply) -> Bool {
  if reply is :answer(manifest) {
    last storage.describe(_, described, _) returned some(found)
      and described == name
      and found == manifest
  }
}

// If the file is changing, the questions are dropped, and their repeats try again.
fn Server.answer(self, batch: Batch) {
  // Each question gets at most one reply, which goes to its asker and is no longer than it was.
  claim before Udp.reply(_, to, bytes) {
    batch.questions.get(Udp.reply.calls.size)?.asker == to and bytes.size <= wire.max_answer_size
  }

  // What it sends and remembers comes from a new reading of the file that was asked about.
  claim before send_reply(_, _, _, reply) { is_from_reading(batch.name, reply) }
  claim before Questions.remember(asked, reply) {
    asked == batch.questions and is_from_reading(batch.name, reply)
  }

  reply = {
    manifest = storage.describe(@folder, batch.name, () => { _ = tasks.yield_now() }) else return
    Reply.answer(manifest)
  } catch refusal {
    Reply.refused(refusal)
  }

  Questions.remember(batch.questions, reply)
  for question in batch.questions { send_reply(@socket, question.asker, question.ticket, reply) }
}

fn Server.run_job(self, take job: Job) {
  // All that a transfer sends goes to the client that began it.
  claim before Udp.reply(_, to, _) { to == job.client }

  // It sends a confirmation only if that's how an upload ended.
  claim before Link.send(_, reply) {
    if reply is :stored(_) | :already_stored {
      any upload.run(_, _, _) returned ended { ended == reply }
    }
  }

  var link = Link.new(@socket, job.client, job.ticket)
  ending = @transfer(edit link, job.request) catch e {
    match e {
      Refusal(refusal) => Reply.refused(refusal)
      Abandoned(_) => Reply.expired
    }
  }

  Transfers.end(job.ticket.number, ending)
  link.send(ending)
}

fn Server.transfer(self, edit link: Link, request: Request) -> Reply {
  match request {
    :get(wanted) => download.run(edit link, @folder, wanted, @max_rate)
    :put(offered) => upload.run(edit link, @folder, offered)
    :hello(_) | :packet(_) | :stop | :question(_) => panic("only a get or a put begins a transfer")
  }
}
