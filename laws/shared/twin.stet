// Runs a master beside a twin that's given each try of a request as a plain transaction, so that
// the laws about requests can see where each try begins, and how it ends.

part of proved

pub type Errand = writing(Chip, Size, List<u8>) | reading(Chip, Size, Size)

pub type AnyCall = plain(Call) | begin_request(Errand) | finish_request

// The twin is only ever given `begin`, `tick`, `cancel` and `finish`, so the laws about plain
// transactions hold for it.
data Pair { master: Master, twin: Master }

// Returns a master and its twin in whatever state these calls leave them.
fn pair_after(timing: Timing, calls: [AnyCall]) -> Pair {
  claim result.is_alike() and result.master.timing == timing

  var pair = Pair { master: Master(timing), twin: Master(timing) }
  for call in calls { _ = pair.make(call) }
  pair
}

// Makes a call, and returns whether the master answered it as it should.
fn Pair.make(edit self, call: AnyCall) -> Bool {
  proved require @is_alike()
  claim result and @is_alike() and @master.timing == old @master.timing

  is_plain = @master.request is none
  match call {
    :plain(:tick(seen)) => _ = @tick(seen)
    :plain(:begin(messages)) => return accepts(edit @master, copy messages)
      == (is_plain and accepts(edit @twin, copy messages))
    :plain(:cancel) => @cancel()
    :plain(:finish) => return ending(edit @master)
      == if is_plain { ending(edit @twin) } else { :not_yet }
    :begin_request(errand) => _ = @begin(errand)
    :finish_request => _ = @master.finish_request() catch _ { none }
  }

  true
}

// Returns whether the request was accepted.
fn Pair.begin(edit self, errand: Errand) -> Bool {
  proved require @is_alike()
  claim @is_alike() and @master.timing == old @master.timing
  claim if result {
    @master.request is some(request)
      and request.step == 0
      and not request.was_called_off
      and request.latest_start == :yet_to_come
      and request.write_left == request.write_ticks
  }

  match errand {
    :writing(chip, offset, bytes) => @master.begin_write(chip, offset, bytes) catch _ {
      return false
    }
    :reading(chip, offset, size) => @master.begin_read(chip, offset, size) catch _ { return false }
  }

  _ = @follow(true)
  true
}

fn Pair.cancel(edit self) {
  @master.cancel()
  @twin.cancel()
}

// Returns the outcome of a try that ended in this tick.
fn Pair.tick(edit self, seen: Lines) -> Ending {
  proved require @is_alike()
  claim @is_alike() and @master.timing == old @master.timing

  was_pausing = @master.stage == :pausing
  _ = @master.tick(seen)
  _ = tick(edit @twin, seen)
  if @master.request is none { return :not_yet }
  @follow(was_pausing and @master.stage != :pausing and not @master.is_canceled)
}

// Has the twin begin a try when the master does, and takes its outcome as soon as it has one.
fn Pair.follow(edit self, is_new_try: Bool) -> Ending {
  if is_new_try {
    _ = accepts(edit @twin, if @master.is_running() { copy @master.transfer.messages } else { [] })
  }

  ending(edit @twin)
}

// They differ only in that the twin is idle while a request is between tries, or has ended.
spec fn Pair.is_alike(self) -> Bool {
  Pair { master, twin } = self
  is_between_tries = master.request is not none and master.stage is :pausing | :ended
  is_consistent(twin)
    and twin.timing == master.timing
    and twin.watch == master.watch
    and twin.link == master.link
    and twin.restraint == master.restraint
    and (master.request is not some(request) or is_in_order(request, master))
    and twin.stage == (if is_between_tries { :idle } else { master.stage })
    and (twin.stage == :idle
      or (twin.transfer == master.transfer
        and twin.is_canceled == master.is_canceled
        and twin.turn_left == master.turn_left
        and twin.freeing_pulses_left == master.freeing_pulses_left))
}

// The master has a request's transaction just during a try, unless that's an empty one.
spec fn is_in_order(request: Request, master: Master) -> Bool {
  match master.stage {
    :idle => false
    :pausing => not request.is_trying
    :waiting | :freeing | :transferring => request.is_trying
    :ended => not request.is_trying
      or (master.transfer.reason() is none and not master.transfer.is_answered)
  }
}
