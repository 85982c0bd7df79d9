// How far a mail has got, and what may happen to it next.
//
// A relay only delivers a mail once it has the line that completes it. A try saves the mail as
// `unconfirmed` just before it sends that line, and only that try can undo that, on learning that
// the mail wasn't accepted. So after a crash or a timeout the mail stays `unconfirmed`, and no
// other try gets that far.
import json { Json }
import sql { Row }

// The waits between a mail's tries. After one try more than these, it has failed.
const waits = [10s, 30s, 1m, 5m, 15m, 30m, 1h]

const max_tries = waits.size + 1

// `:unconfirmed` means that the mail may have gone, and `:failed` that it certainly didn't.
pub type Status = pending | unconfirmed | sent | partly_sent | failed

pub Status is Json
pub Status is Row

// What a try learned. After `:deferred` or `:refused`, the relay has the mail for nobody.
pub type Outcome = accepted | partly_accepted | deferred | refused | unknown

// `tries` only goes up, so it also tells the current try from any earlier one.
pub type Delivery {
  pub readonly status: Status = :pending,
  pub readonly tries: Size = 0,
  pub readonly tries_left: Int where 0 <= it <= max_tries = max_tries,
  pub readonly due_at: Moment?,
}
  // A mail that has gone stays so, and no try's number is used again.
  claim every method {
    if old @status is :sent | :partly_sent { @status == old @status }
  }
  claim every method { @tries >= old @tries }

pub Delivery is Row

pub fn Delivery.new(now: Moment) -> Delivery { Delivery { due_at: now } }

pub spec fn may_have_gone(delivery: Delivery) -> Bool {
  delivery.status is :unconfirmed | :sent | :partly_sent
}

// Whether this is the latest try, and the mail hasn't been given a fresh set since it began.
fn Delivery.is_current(self, try_number: Size) -> Bool {
  try_number == @tries and @tries_left < max_tries
}

// Returns whether another incident may join the mail. If so, the mail is due by `deadline`.
pub fn Delivery.join(edit self, deadline: Moment) -> Bool {
  claim result == (old @tries == 0)
  claim if result { @due_at is some(due) and due <= deadline } else { self == old self }
  claim if old @due_at is some(due) and due <= deadline { self == old self }
  claim @status == old @status and @tries == old @tries and @tries_left == old @tries_left

  if @tries > 0 { return false }
  @due_at = min(@due_at else deadline, deadline)
  true
}

// Returns the number of a new try, or none if there are to be no more.
pub fn Delivery.begin_try(edit self) -> Size? {
  claim (result is not none) == (old @status is :pending and old @tries_left > 0)
  claim if result is some(number) {
    number == @tries == old @tries + 1 and @tries_left == old @tries_left - 1
  }

  claim may_have_gone(self) == may_have_gone(old self)

  if @status is :pending and @tries_left == 0 { @status = :failed }
  if @status is not :pending {
    @due_at = none
    return none
  }

  @tries += 1
  @tries_left -= 1
  @tries
}

// Returns whether this try may complete the mail. If so, save the delivery before it does.
pub fn Delivery.set_unconfirmed(edit self, try_number: Size) -> Bool {
  claim result
    == (old @status is :pending and try_number == old @tries and old @tries_left < max_tries)
  claim if result { not may_have_gone(old self) and may_have_gone(self) } else { self == old self }
  claim @tries == old @tries and @tries_left == old @tries_left

  if @status is not :pending or not @is_current(try_number) { return false }
  @status = :unconfirmed
  true
}

pub fn Delivery.end_try(edit self, try_number: Size, outcome: Outcome, now: Moment) {
  claim never panics

  // Only the current try can undo `:unconfirmed`, and only if it knows that nobody got the mail.
  claim if may_have_gone(old self) and not may_have_gone(self) {
    old @status is :unconfirmed and try_number == old @tries and outcome is :deferred | :refused
  }

  // The status says what the current try learned, and no other try changes anything.
  claim if old @status is :pending | :unconfirmed
      and try_number == old @tries
      and old @tries_left < max_tries {
    (@status is :sent) == (outcome is :accepted)
      and (@status is :partly_sent) == (outcome is :partly_accepted)
      and (@status is :unconfirmed) == (outcome is :unknown)
      and (@status is :pending) == (outcome is :deferred and @tries_left > 0)
  } else {
    self == old self
  }

  // A mail that's still to go is never left without a time for its next try.
  claim if @status is :pending and self != old self { @due_at is not none }
  claim @tries == old @tries and @tries_left == old @tries_left

  if not @is_current(try_number) or @status is not :pending | :unconfirmed { return }
  @status = match outcome {
    :accepted => :sent
    :partly_accepted => :partly_sent
    :unknown => :unconfirmed
    :refused => :failed
    :deferred => if @tries_left > 0 { :pending } else { :failed }
  }

  @due_at = if @status is :pending { now + waits[waits.size - @tries_left] } else { none }
}

// Gives a mail that has failed a fresh set of tries. Returns false for any other.
pub fn Delivery.retry(edit self, now: Moment) -> Bool {
  claim result == (old @status is :failed)
  claim if result { @status is :pending and @due_at == now } else { self == old self }
  claim @tries == old @tries

  if @status is not :failed { return false }
  self = Delivery { tries: @tries, due_at: now }
  true
}

// ## At most once

// A crash is a try that takes no more steps. `:complete` is a try that asks to complete the mail,
// which the relay takes if that's allowed.
pub type Step =
  | join(Moment)
  | begin
  | retry
  | complete(try_number: Size)
  | end(try_number: Size, Outcome, Moment)

// Nothing calls this. Its claim covers every order of any tries' steps, however late they come.
// It's also false if an incident can join once a try has begun, since the mail might not tell of
// it.
pub fn goes_at_most_once(steps: [Step], now: Moment) -> Bool {
  claim result

  var delivery = Delivery(now), taken_from = List<Size>(), was_tried = false
  for step in steps {
    invariant taken_from.is_empty() or (taken_from == [delivery.tries] and may_have_gone(delivery))

    match step {
      :join(deadline) => if delivery.join(deadline) and was_tried { return false }
      :begin => if delivery.begin_try() is not none { was_tried = true }
      :retry => _ = delivery.retry(now)
      :complete(number) => if delivery.set_unconfirmed(number) { taken_from.push(number) }
      :end(number, outcome, at) => {
        // A try may report that nobody got the mail only if that's so.
        if outcome is :deferred | :refused and taken_from.has(number) { continue }
        delivery.end_try(number, outcome, at)
      }
    }
  }

  taken_from.size <= 1
}
