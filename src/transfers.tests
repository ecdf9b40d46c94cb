import ./wire { Download }

const ann: Origin = :v4(1)
const bob: Origin = :v4(2)

fn get() -> Request { :get(Download { name: "song", rate: 1 }) }

test "a repeated request goes to the transfer that the first one began" {
  var table = Table.new()
  expect table.route(1, true, ann, get()) == :start_task
  expect not table.has_mail(1)

  expect table.route(1, false, ann, get()) == :nothing
  expect table.route(1, false, ann, :stop) == :nothing
  expect table.has_mail(1) and not table.has_mail(2)
  expect table.next_mail(1) == get() and table.next_mail(1) == :stop and table.next_mail(1) is none
}

test "the first ending is repeated to whatever comes later" {
  var table = Table.new()
  _ = table.route(1, true, ann, get())
  table.end(1, :stopped)
  table.end(1, :refused(:failed))
  expect table.route(1, each(true, false), ann, each(get(), Request.stop)) == :answer(:stopped)
}

test "a stop that overtakes its request still stops it" {
  var table = Table.new()
  expect table.route(1, true, ann, :stop) == :answer(:stopped)
  expect table.route(1, true, ann, get()) == :answer(:stopped)
}

test "a stale ticket begins nothing" {
  var table = Table.new()
  expect table.route(1, false, ann, get()) == :answer(:expired)
}

test "one origin can't take every place, and a refused ticket can be used later" {
  var table = Table.new(Limits { max_running: 3, max_per_origin: 2 })
  expect table.route(1, true, ann, get()) == :start_task
  expect table.route(2, true, ann, get()) == :start_task
  expect table.route(3, true, ann, get()) == :answer(:refused(:busy))
  expect table.route(4, true, bob, get()) == :start_task
  expect table.route(5, true, bob, get()) == :answer(:refused(:busy))

  table.end(1, :stopped)
  expect table.route(3, true, ann, get()) == :start_task
}

test "a flood of stops from one origin doesn't void a ticket that another hasn't used yet" {
  var table = Table.new()
  for number in 2..25_000 {
    expect table.route(u64(number), true, ann, :stop) == :answer(:stopped)
  }

  expect table.route(1, true, bob, get()) == :start_task
  expect table.route(2, true, ann, get()) == :answer(:expired)
}

test "a full inbox drops what arrives" {
  var table = Table.new(Limits { max_inbox: 1 })
  for _ in 0..5 { _ = table.route(1, true, ann, get()) }

  expect table.next_mail(1) == get() and table.next_mail(1) is none
}

test "a transfer can fall 1,024 datagrams behind" {
  var table = Table.new(), waiting = 0
  for _ in 0..1100 { _ = table.route(1, true, ann, get()) }
  while table.next_mail(1) is not none { waiting += 1 }

  expect waiting == 1024
}

type Number = u64 where 1 <= it <= 8
type Event = get(Number) | stop(Number) | end(Number)

test "no ticket begins two transfers, however little is remembered" (events: List<Event>) {
  var table = Table.new(Limits { min_endings: 1 }), used = Set<u64>()
  for event in events {
    match event {
      :get(number) => {
        if table.route(number, true, ann, get()) is :start_task { expect used.add(number) }
      }
      :stop(number) => {
        if table.route(number, true, ann, :stop) == :answer(:stopped) { used.add(number) }
      }
      :end(number) => table.end(number, :stopped)
    }

    expect table.endings.size() <= 2
  }
}

expect origin_of(:v6(7, 1)) == origin_of(:v6(7, 2)) and origin_of(:v6(7, 1)) != origin_of(:v6(8, 1))
expect origin_of(:v6(0, 0xffff_0000_0001)) == ann
