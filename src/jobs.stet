// Jobs, and the file that lists them, which has one JSON object on each line.
import bytes { Bytes }
import json

// A worker names the id in its answer, so it has to be one word.
pub type JobId = Text where is_word(it)

// `line` is all that the user wrote for this job, and is what the worker gets.
pub data Job { id: JobId, kind: Text, line: Text }

pub Job is Bytes

pub data InvalidLine { number: Int, problem: Problem }

pub table Problem | message: Str {
  not_json        | "it isn't a JSON object"
  bad_id          | "\"id\" has to be a whole number, or a string with no spaces"
  bad_type        | "\"type\" has to be a string that isn't empty"
  repeated_id     | "an earlier line has the same id"
}

fn is_word(text: Str) -> Bool {
  not text.is_empty() and text.chars.all(c => not c.is_space() and not c.is_unsafe_to_print())
}

fn parse_job(line: Str) -> Job {
  document = json.parse(line) catch _ { fail Problem.not_json }
  if not line.starts_with("\{") { fail Problem.not_json }

  word = match document.at("id").value() {
    :text(text) => text
    :number("-0") => "0"
    :number(number) if number.trim_prefix("-").bytes.all(byte => byte.is_digit()) => number
    else => fail Problem.bad_id
  }

  id = JobId.of(word) else fail Problem.bad_id
  kind = document.at("type").as_text() else fail Problem.bad_type
  if kind.is_empty() { fail Problem.bad_type }

  // In JSON a carriage return can only be spacing, but many workers would end the line there.
  Job { id, kind, line: line.replace("\r", " ") }
}

pub fn parse(file: Str) -> List<Job> {
  var jobs = List<Job>(), ids = Set<Text>()
  for index, line in file.trim_prefix("\u{feff}").lines() {
    if line.is_blank() { continue }
    number = index + 1
    job = parse_job(line.trim()) catch problem { fail InvalidLine { number, problem } }
    if not ids.add(job.id) { fail InvalidLine { number, problem: :repeated_id } }
    jobs.push(job)
  }

  jobs
}
