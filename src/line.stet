// One skill's line of callers, and the record of everyone who has stood in it.
//
// A callback is only a mark on a wait, and so is priority. There's no second queue, so there's no
// place to lose.

// One call's time in one line.
pub data Wait {
  call: Int,
  joined_at: Int,
  offer: Offer,
  // Its callback was dialed and not picked up, though it may still be ringing at the horizon.
  missed_callback: Bool = false,
  status: WaitStatus,
}

// What came of offering a callback.
pub type Offer = not_offered | declined | accepted

// The number is when it happened. A callback is answered when an agent dials it, picked up or not.
pub type WaitStatus = waiting | answered(Int) | abandoned(Int) | turned_away(Int) | cut_off(Int)

// The ways to leave a line without being answered. Such a wait is lost, and so is its call.
pub type Loss = abandoned | turned_away | cut_off

pub fn Loss.at(self, second: Int) -> WaitStatus {
  match self {
    :abandoned => :abandoned(second)
    :turned_away => :turned_away(second)
    :cut_off => :cut_off(second)
  }
}

pub spec fn Wait.loss(self) -> Loss? {
  match @status {
    :abandoned(_) => :abandoned
    :turned_away(_) => :turned_away
    :cut_off(_) => :cut_off
    :waiting | :answered(_) => none
  }
}

pub fn Wait.left_at(self) -> Int? {
  match @status {
    :waiting => none
    :answered(at) | :abandoned(at) | :turned_away(at) | :cut_off(at) => at
  }
}

fn Wait.awaits_callback(self) -> Bool { @status is :waiting and @offer is :accepted }

pub type Line {
  // A wait's position here is its place in line, and never changes.
  pub readonly waits: List<Wait> = [],
  // There's one for each wait.
  pub readonly has_priority: List<Bool> = [],
  // The place of whoever has waited the longest, or the end of the line if nobody is waiting.
  pub readonly front: Size = 0,
  priority_front: PriorityFront = PriorityFront {},
  latest: Int = 0,
}
  claim is_served_in_turn(@waits, @has_priority)
  claim no_callback_is_lost(@waits)
  claim only_dialed_callbacks_are_missed(@waits)
  claim is_in_joining_order(@waits)
  claim every method { keeps_places(old @waits, @waits) }
  claim every method { passes_no_callback(old @waits, @waits) }
  claim @front <= @waits.size
  claim every place in 0..@front { @waits[place].status is not :waiting }
  claim if @front < @waits.size { @waits[@front].status is :waiting }
  claim @priority_front.is_current(@waits, @has_priority)
  claim every wait in @waits {
    if wait.left_at() is some(at) { at <= @latest }
  }

// The place of the first waiting call with priority, or the end of the line if there's none. It
// only moves toward the end, so a backlog is walked once and not at each answer.
type PriorityFront { place: Size = 0, callbacks_ahead: Int = 0 }

spec fn PriorityFront.is_current(self, waits: [Wait], has_priority: [Bool]) -> Bool {
  @accounts_for_those_ahead(waits, has_priority)
    and (@place == waits.size or (has_priority[@place] and waits[@place].status is :waiting))
}

spec fn PriorityFront.accounts_for_those_ahead(self, waits: [Wait], has_priority: [Bool]) -> Bool {
  has_priority.size == waits.size
    and @place <= waits.size
    and (every ahead in 0..@place {
      not (has_priority[ahead] and waits[ahead].status is :waiting)
    })
    and @callbacks_ahead == waits[..@place].count(wait => wait.awaits_callback())
}

// Nobody is answered until everyone who joined before them has left the line, except that a call
// with priority needn't wait for one without.
pub spec fn is_served_in_turn(waits: [Wait], has_priority: [Bool]) -> Bool {
  has_priority.size == waits.size and every later in 0..waits.size {
    every earlier in 0..later {
      if waits[later].status is :answered(at)
          and (has_priority[earlier] or not has_priority[later]) {
        waits[earlier].left_at() is some(left) and left <= at
      }
    }
  }
}

pub spec fn no_callback_is_lost(waits: [Wait]) -> Bool {
  every wait in waits {
    if wait.offer is :accepted { wait.status is :waiting | :answered(_) }
  }
}

pub spec fn only_dialed_callbacks_are_missed(waits: [Wait]) -> Bool {
  every wait in waits {
    if wait.missed_callback { wait.offer is :accepted and wait.status is :answered(_) }
  }
}

pub spec fn is_in_joining_order(waits: [Wait]) -> Bool {
  every later in 0..waits.size {
    every earlier in 0..later { waits[earlier].joined_at <= waits[later].joined_at }
  }
}

// No wait is removed, moved or restarted, and one that's over is never rewritten.
spec fn keeps_places(before: [Wait], after: [Wait]) -> Bool {
  before.size <= after.size and every place, wait in before {
    after[place].call == wait.call
      and after[place].joined_at == wait.joined_at
      and (wait.status is :waiting or after[place] == wait)
  }
}

// While an accepted callback waits, nobody behind it is answered, whatever their priority.
spec fn passes_no_callback(before: [Wait], after: [Wait]) -> Bool {
  every later, wait in after {
    every earlier in 0..min(later, before.size) {
      if before[earlier].offer is :accepted
          and before[earlier].status is :waiting
          and wait.status is :answered(_) {
        before.get(later) == wait
      }
    }
  }
}

pub fn Line.new() -> Line { Line {} }

// Returns whoever has waited the longest, on the phone or for a callback.
pub fn Line.first(self) -> Wait? { @waits.get(@front) }

pub fn Line.is_first(self, place: Int) -> Bool { place == @front }

// Returns the place of the longest-waiting call with priority. It's none while a callback is
// waiting ahead of that call, since a callback is promised its place.
pub fn Line.next_with_priority(self) -> Int? {
  claim every place: Int { (result == place) == @may_go_ahead(place) }

  if @priority_front.place == @waits.size or @priority_front.callbacks_ahead > 0 { return none }
  @priority_front.place
}

// This call is waiting with priority, and everyone who's waiting ahead of it is holding without it.
pub spec fn Line.may_go_ahead(self, place: Int) -> Bool {
  0 <= place < @waits.size
    and @has_priority[place]
    and @waits[place].status is :waiting
    and every ahead in 0..place {
      if @waits[ahead].status is :waiting {
        not @has_priority[ahead] and @waits[ahead].offer is not :accepted
      }
    }
}

pub spec fn Line.may_be_answered(self, place: Int) -> Bool {
  0 <= place < @waits.size and (@is_first(place) or @may_go_ahead(place))
}

// Says whether this caller is still waiting on the phone.
pub fn Line.is_holding(self, place: Int) -> Bool {
  @waits[place].status is :waiting and @waits[place].offer is not :accepted
}

// Adds a call at the back, and returns its place.
pub fn Line.join(edit self, call: Int, now: Int, has_priority: Bool = false) -> Int {
  require if @waits.last() is some(last) { last.joined_at <= now }
  claim result == old @waits.size
  claim @waits
    == old @waits + [Wait { call, joined_at: now, offer: :not_offered, status: :waiting }]

  @waits.push(Wait { call, joined_at: now, offer: :not_offered, status: :waiting })
  @has_priority.push(has_priority)
  @priority_front.catch_up(@waits, @has_priority)
  @waits.size - 1
}

pub fn Line.record_offer(edit self, place: Int, offer: Offer) {
  require @is_holding(place)
  claim @waits == (old @waits).with_item_at(place, Wait { ..(old @waits)[place], offer })
  claim @front == old @front

  @waits[place].offer = offer
  if offer is :accepted and place < @priority_front.place { @priority_front.callbacks_ahead += 1 }
}

pub fn Line.answer(edit self, place: Int, now: Int, missed_callback: Bool) {
  proved require @may_be_answered(place)
  proved require not missed_callback or @waits[place].offer is :accepted
  require now >= @latest
  claim @waits == (old @waits).with_item_at(place, Wait {
    ..(old @waits)[place],
    missed_callback,
    status: :answered(now),
  })

  @latest = now
  if @waits[place].awaits_callback() and place < @priority_front.place {
    @priority_front.callbacks_ahead -= 1
  }

  @waits[place].missed_callback = missed_callback
  @waits[place].status = :answered(now)
  @front = first_waiting(@waits, @front)
  @priority_front.catch_up(@waits, @has_priority)
}

pub fn Line.lose(edit self, place: Int, loss: Loss, now: Int) {
  proved require 0 <= place < @waits.size and @is_holding(place)
  require now >= @latest
  claim @waits
    == (old @waits).with_item_at(place, Wait { ..(old @waits)[place], status: loss.at(now) })

  @latest = now
  @waits[place].status = loss.at(now)
  @front = first_waiting(@waits, @front)
  @priority_front.catch_up(@waits, @has_priority)
}

fn first_waiting(waits: [Wait], from: Size) -> Size {
  from + (waits[from..].find_where(wait => wait.status is :waiting) else (waits.size - from))
}

fn PriorityFront.catch_up(edit self, waits: [Wait], has_priority: [Bool]) {
  proved require @accounts_for_those_ahead(waits, has_priority)
  claim @is_current(waits, has_priority)

  while @place < waits.size and not (has_priority[@place] and waits[@place].status is :waiting) {
    if waits[@place].awaits_callback() { @callbacks_ahead += 1 }
    @place += 1
  }
}
