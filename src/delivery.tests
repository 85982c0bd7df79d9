import random

const start = Moment.epoch()

test "a mail that's always deferred is tried eight times, further and further apart" {
  var delivery = Delivery(start), minutes = List<Int>()
  while delivery.due_at is some(now) {
    minutes.push((now - start).seconds() / 60)
    delivery.end_try(delivery.begin_try() else panic("it's due"), :deferred, now)
  }

  expect minutes == [0, 0, 0, 1, 6, 21, 51, 111] and delivery.status == :failed
}

test "tries that crash count too" {
  var delivery = Delivery(start)
  for number in 1..=8 { expect delivery.begin_try() == number }
  expect delivery.begin_try() is none and delivery.status == :failed and delivery.due_at is none
}

test "after a crash with the mail unconfirmed, there's no other try" {
  var delivery = Delivery(start)
  expect delivery.begin_try() == 1 and delivery.set_unconfirmed(1)
  expect delivery.begin_try() is none
    and delivery.status == :unconfirmed
    and delivery.due_at is none
}

test "a try that stalled until its mail failed can't touch the mail once staff have retried it" {
  var delivery = Delivery(start)
  for _ in 0..=8 { _ = delivery.begin_try() }
  expect delivery.retry(start)

  retried = delivery
  delivery.end_try(8, each(Outcome.all), start)
  expect not delivery.set_unconfirmed(8) and delivery == retried
  expect delivery.begin_try() == 9 and delivery.set_unconfirmed(9)
}

// A try may stall at any point and go on later, beside newer ones.
type Try { number: Size, has_asked: Bool = false, has_ended: Bool = false, was_taken: Bool = false }

test "however tries overlap, the relay takes the mail at most once" (seed: u32) {
  var rng = random.new(seed), delivery = Delivery(start), tries = List<Try>()
  for _ in 0..60 {
    if rng.below(4) == 0 { _ = delivery.retry(start) }
    if tries.is_empty() or rng.below(4) == 0 {
      if delivery.begin_try() is some(number) { tries.push(Try { number }) }
      continue
    }

    edit current = tries[rng.below(tries.size)]
    if current.has_ended { continue }
    if not current.has_asked and rng.below(4) > 0 {
      current.has_asked = true
      current.was_taken = delivery.set_unconfirmed(current.number) and rng.below(2) == 0
      continue
    }

    outcomes: List<Outcome> = if current.was_taken {
      [:accepted, :partly_accepted, :unknown]
    } else {
      [:deferred, :deferred, :refused, :unknown]
    }

    current.has_ended = true
    delivery.end_try(current.number, outcomes[rng.below(outcomes.size)], start)
  }

  expect tries.count(each_try => each_try.was_taken) <= 1
}
