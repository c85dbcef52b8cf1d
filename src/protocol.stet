// What a worker says on its standard output. Any line without the marker is just its own output.
import ./ledger { Outcome }

const marker = "@retire "

pub type Message = ready | answer(id: Text, outcome: Outcome) | garbled | other

pub fn parse(line: Str) -> Message {
  (verb, rest) = (line.strip_prefix(marker) else return :other).trim().cut(' ')
  (id, why) = (rest else "").cut(' ')
  match verb {
    "ready" if id == "" => :ready
    "done" if id != "" => :answer(id, :completed)
    "failed" if id != "" => :answer(id, :failed(why else "the worker gave no reason"))
    else => :garbled
  }
}

expect parse("@retire ready") == :ready
expect parse("@retire done a-1 ") == :answer("a-1", :completed)
expect parse("@retire failed 7 no such file") == :answer("7", :failed("no such file"))
expect parse("@retire failed 7") is :answer("7", :failed(_))
expect parse(each("@retire done", "@retire finished 7", "@retire ready now")) == :garbled
expect parse(each("", "done 7", "got job @retire done 7")) == :other
