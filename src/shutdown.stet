// Requests to stop. The first lets the current job finish, and the second doesn't.
import sockets
import tasks
import unix

// A hangup, or a tool such as timeout, can send two signals for one request.
const same_request_time = 250ms

pub type Urgency = carry_on | after_job | now

pub shared port Shutdown = Requests { urgency, first_signal, receive }

pub type Requests { first: (unix.SignalKind, MonotonicTime)? = none, is_repeated: Bool = false }

pub fn Requests.new() -> Requests { Requests {} }

fn Requests.urgency(self) -> Urgency {
  if @is_repeated { :now } else if @first is none { :carry_on } else { :after_job }
}

fn Requests.first_signal(self) -> unix.SignalKind? { (try @first).0 }

fn Requests.receive(edit self, signal: unix.SignalKind, now: MonotonicTime) {
  if @first is some((_, at)) {
    if now - at >= same_request_time { @is_repeated = true }
  } else {
    @first = (signal, now)
  }
}

// Runs `work`, and meanwhile turns the signals that would end the program into requests.
pub fn while_listening<R: Owned>(work: fn() -> R) -> R {
  sockets.receive_signals([:int, :term, :hup], signals => tasks.cancel_when(work, () => {
    while signals.next() is some(signal) {
      if Shutdown.urgency() is :carry_on {
        Log.line("retire: stopping after the current job; signal again to interrupt it")
      }

      Shutdown.receive(signal, Clock.monotonic())
    }
  }))
}

default Shutdown = Requests.new()
