// All the copies of one utensil: where they are, and who is waiting for one.
import ./seat { Seat, seat_count }

pub type Supply {
  pub readonly copies: Size,
  pub readonly spare: Size,  // how many are on the table
  pub readonly held: [Size; seat_count] = [0; seat_count],
  pub readonly queue: List<Seat> = [],  // The first has waited longest.
}
  // Every copy is on the table or in exactly one hand.
  claim @spare + @held.sum() == @copies
  // Nobody waits while a copy is lying on the table.
  claim @spare == 0 or @queue.is_empty()
  // Nobody has two places in the queue.
  claim every later in 0..@queue.size {
    every earlier in 0..later { @queue[earlier] != @queue[later] }
  }
  claim every method { @copies == old @copies }

pub fn Supply.new(copies: Size) -> Supply { Supply { copies, spare: copies } }

// Takes a spare copy, or else joins the back of the queue.
pub fn Supply.request(edit self, seat: Seat) {
  proved require not @queue.has(seat)

  claim @queue == if old @spare > 0 { old @queue } else { old @queue + [seat] }
  claim every other in 0..seat_count {
    @held[other] == (old @held)[other] + Int(other == seat and old @spare > 0)
  }

  if @spare == 0 { return @queue.push(seat) }
  @spare -= 1
  @held[seat] += 1
}

// Puts down all of a diner's copies, and returns the diners who were handed one.
pub fn Supply.release(edit self, seat: Seat) -> List<Seat> {
  proved require not @queue.has(seat)

  // The front of the queue is served, and the rest keep their order.
  claim result + @queue == old @queue
  claim result.size == min((old @held)[seat], (old @queue).size)
  claim @spare == old @spare + (old @held)[seat] - result.size
  claim every other in 0..seat_count {
    @held[other] == if other == seat { 0 } else { (old @held)[other] + Int(result.has(other)) }
  }

  @spare += replace(edit @held[seat], 0)
  var served = List<Seat>()
  while @spare > 0 and not @queue.is_empty() {
    next = @queue.remove(0)
    @spare -= 1
    @held[next] += 1
    served.push(next)
  }

  served
}

// Whether handing this diner a copy would pass over someone who is waiting for one.
pub fn Supply.would_jump_queue(self, seat: Seat) -> Bool {
  @queue.first() is some(next) and next != seat
}

// Passes one copy from hand to hand, which serves the recipient if they were queuing for it.
pub fn Supply.give(edit self, seat: Seat, to: Seat) {
  proved require @held[seat] > 0 and not @would_jump_queue(to)

  @held[seat] -= 1
  @held[to] += 1
  if not @queue.is_empty() { _ = @queue.remove(0) }
}

pub fn Supply.leave_queue(edit self, seat: Seat) {
  // Those behind move up, in the same order.
  claim @queue
    == if (old @queue).find(seat) is some(at) { (old @queue).without(at) } else { old @queue }
  claim every other in 0..seat_count {
    @queue.has(other) == ((old @queue).has(other) and other != seat)
  }

  claim @held == old @held

  if @queue.find(seat) is some(at) { _ = @queue.remove(at) }
}
