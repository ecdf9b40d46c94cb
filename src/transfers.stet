// Keeps track of which transfers are running and how the recent ones ended, by ticket number.
// Every task shares this state, so a panic here would end the whole server.
import addr
import tasks
import ./recent { MinSize, Recent }
import ./used { Used, is_stale_by }
import ./wire { Reply, Request }

// The network that a client is counted under: its IPv4 address, or its IPv6 /64.
pub type Origin = addr.Addr

pub data Limits {
  max_running: Size = 64,
  max_per_origin: Size = 16,
  max_inbox: Size = 1024,
  min_endings: MinSize = 10_000,  // At least this many are remembered, and at most twice as many.
}

pub shared port Transfers = Table { route, has_mail, has_packet, next_mail, end }

// Each transfer runs in a task of its own, which reads the client's requests from the inbox.
type Running { origin: Origin, inbox: Deque<Request> = Deque() }

// A transfer's *ending* is its last reply. That can be lost, so it's repeated to whatever else
// arrives with the same ticket. Once its ending is forgotten, a ticket is answered with `:expired`.
pub type Table {
  limits: Limits,
  running: Map<u64, Running> = Map(),
  endings: Recent<u64, Reply>,
  used: Used,  // The tickets of all the endings, including those that are forgotten.
}
  claim @running.size <= @limits.max_running
  claim every origin: Origin { @places_of(origin) <= @limits.max_per_origin }
  claim every number: u64 {
    if @endings.has(number) { @used.has(number) }
  }

  // A ticket that's used stays used, even once its ending is forgotten.
  claim every method {
    every number: u64 {
      if (old self).is_used(number) { @is_used(number) }
    }
  }

spec fn Table.is_used(self, number: u64) -> Bool { @running.has(number) or @used.has(number) }

spec fn Table.places_of(self, origin: Origin) -> Int {
  @running.values().count(transfer => transfer.origin == origin)
}

pub fn Table.new(limits: Limits = Limits {}) -> Table {
  claim every number: u64 { not result.is_used(number) }

  Table { limits, endings: Recent.new(limits.min_endings), used: Used.new() }
}

// What the server has to do about a request.
pub type Action = start_task | answer(Reply) | nothing

const mail_arrived = tasks.Notify.new()

pub fn mail_signal(number: u64) -> tasks.Notify { mail_arrived.derive(Int.wrap(number)) }

// Takes a request whose ticket is genuine. Only a fresh ticket can begin a transfer.
pub fn Table.route(
  edit self,
  number: u64,
  is_fresh: Bool,
  origin: Origin,
  take request: Request,
) -> Action {
  claim never panics

  // A ticket begins at most one transfer, and none after it was told that it had stopped.
  claim if result is :start_task { is_fresh and not (old self).is_used(number) }
  claim if result is :start_task | :answer(:stopped) { @is_used(number) }

  // A request uses up no other ticket that's still good, and its own only by a start or a stop.
  claim every other: u64 {
    if other != number and not is_stale_by(other, number) {
      @is_used(other) == (old self).is_used(other)
    }
  }

  claim if result is not :start_task | :answer(:stopped) {
    @is_used(number) == (old self).is_used(number)
  }

  // Whatever other origins hold, a new transfer begins if its own has room and the table isn't
  // full.
  claim if is_fresh and not (old self).is_used(number) and old request is :get(_) | :put(_) {
    (result is :start_task)
      == (old @running.size < @limits.max_running
        and (old self).places_of(origin) < @limits.max_per_origin)
  }

  // A transfer is charged to its own origin, and to no other.
  claim every other: Origin {
    @places_of(other)
      == (old self).places_of(other) + Int(result is :start_task and other == origin)
  }

  if edit @running.get(number) is some(transfer) {
    // What doesn't fit is lost, as on the network, and clients allow for that.
    if transfer.inbox.size < @limits.max_inbox { transfer.inbox.push_back(request) }
    mail_signal(number).wake_all()
    return :nothing
  }

  if @endings.get(number) is some(reply) { return :answer(reply) }
  if not is_fresh or @used.has(number) { return :answer(:expired) }

  match request {
    :get(_) | :put(_) => {
      if not @has_room_for(origin) { return :answer(:refused(:busy)) }
      @running[number] = Running { origin }
      :start_task
    }
    :stop => {
      // It may have overtaken the request that it's meant to stop.
      @remember(number, :stopped)
      :answer(:stopped)
    }
    :hello(_) | :packet(_) | :question(_) => :nothing
  }
}

pub fn Table.has_mail(self, number: u64) -> Bool {
  claim never panics

  @running.get(number) is some(transfer) and not transfer.inbox.is_empty()
}

pub fn Table.has_packet(self, number: u64) -> Bool {
  claim never panics

  @running.get(number) is some(transfer) and transfer.inbox.any(request => request is :packet(_))
}

pub fn Table.next_mail(edit self, number: u64) -> Request? {
  claim never panics
  claim (result is none) == (not (old self).has_mail(number))

  edit transfer = @running.get(number) else return none
  transfer.inbox.pop_front()
}

// Does nothing if the transfer has already ended.
pub fn Table.end(edit self, number: u64, take ending: Reply) {
  claim never panics

  // It uses up no ticket that's still good.
  claim every other: u64 {
    if not is_stale_by(other, number) { @is_used(other) == (old self).is_used(other) }
  }

  if @running.swap_remove(number) is not none { @remember(number, ending) }
}

fn Table.has_room_for(self, origin: Origin) -> Bool {
  @running.size < @limits.max_running
    and @running.count((_, transfer) => transfer.origin == origin) < @limits.max_per_origin
}

fn Table.remember(edit self, number: u64, take ending: Reply) {
  @used.add(number)
  @endings.put(number, ending)
}

pub fn origin_of(address: addr.Addr) -> Origin {
  match address.unmapped() {
    :v4(bits) => :v4(bits)
    :v6(network, _) => :v6(network, 0)
  }
}

// Two addresses share an origin only if they're the same, or are IPv6 addresses in the same /64.
pub proof fn origins_are_apart(a: addr.Addr, b: addr.Addr) {
  claim (origin_of(a) == origin_of(b))
    == (a.unmapped() == b.unmapped()
      or (a.unmapped() is :v6(a_network, _)
        and b.unmapped() is :v6(b_network, _)
        and a_network == b_network))
}
