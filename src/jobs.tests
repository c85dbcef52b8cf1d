test "each job keeps its whole line" {
  first = `{"id":"a","type":"resize","width":640}`
  second = `{"type":"send mail","id":7}`
  expect parse("\u{feff}{first}\r\n\n  {second}") == [
    Job { id: "a", kind: "resize", line: first },
    Job { id: "7", kind: "send mail", line: second },
  ]
}

test "a carriage return doesn't reach the worker" {
  expect parse("\{\"id\":1,\r\"type\":\"t\"}")[0].line == `{"id":1, "type":"t"}`
}

expect parse("").is_empty()
expect parse(each("resize", "[1]", `{"id":1`)) fails InvalidLine { number: 1, problem: :not_json }

expect parse(each(`{"id":1}`, `{"id":1,"type":""}`, `{"id":1,"type":2}`)) fails InvalidLine {
  number: 1,
  problem: :bad_type,
}

test "an id has to be one word" {
  id = each(`""`, `"a b"`, `"a\nb"`, `"a\u001b"`, "null", "1.5")
  expect parse("\{\"id\":{id},\"type\":\"t\"}") fails InvalidLine { number: 1, problem: :bad_id }
}

test "an id can't be used twice, however it's written" {
  expect parse(`{"id":1,"type":"t"}` + "\n\n" + `{"id":"1","type":"u"}`) fails InvalidLine {
    number: 3,
    problem: :repeated_id,
  }
}

test "a damaged line is refused, or gives a job on one line" (at: u8, byte: u8) {
  var line = copy `{"id":"a","type":"t","n":[1,2]}`.bytes
  line[Int(at) % line.size] = byte
  jobs = parse(line.utf8_lossy()) catch _ { return }
  expect jobs.size == 1 and not jobs[0].line.has('\n') and not jobs[0].line.has('\r')
}

test "an unsigned 64-bit number is an id" {
  expect parse(`{"id":18446744073709551615,"type":"t"}`)[0].id == "18446744073709551615"
}

test "a whole number of any size is an id, as it's written" (high: Int, low: u64) {
  number = if high == 0 { "{low}" } else { "{high}{low}" }
  expect parse("\{\"id\":{number},\"type\":\"t\"}")[0].id == number
  fraction = each(".5", "e-99")
  expect parse("\{\"id\":{number}{fraction},\"type\":\"t\"}") fails InvalidLine {
    problem: :bad_id,
    ..,
  }
}

expect parse(`{"id":-0,"type":"t"}`)[0].id == "0"
