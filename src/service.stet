// Calls a log service's search API. README.md describes that API.
import error
import json { Json }
import settings
import tasks
import web
import ./entries { Entry, FirstAttempt, Id }

// `timeout` limits one search, with all of its pages and retries.
pub type Service {
  pub readonly name: Text,
  api: web.Client,
  timeout: Duration,
  first_attempt: FirstAttempt,
}

// A line that has one of the four events, but can't be read.
pub data Unreadable { line: Text, reason: Text }

// If there's a `failure`, the rest is what came before it.
pub data Answer {
  entries: List<Entry> = [],
  unreadable: List<Unreadable> = [],
  failure: Text? = none,
}

pub fn app_logs(timeout: Duration, first_attempt: FirstAttempt) -> Service {
  url = settings.url("APP_LOGS_URL") else fail error.bad_request("APP_LOGS_URL isn't set")
  auth = if settings.has("APP_LOGS_TOKEN") {
    web.bearer_from_env("APP_LOGS_TOKEN", url)
  } else {
    none
  }

  Service("the app logs", web.site(url), auth, timeout, first_attempt)
}

pub fn job_logs(timeout: Duration, first_attempt: FirstAttempt) -> Service {
  url = settings.url("JOB_LOGS_URL") else fail error.bad_request("JOB_LOGS_URL isn't set")
  auth = if settings.has("JOB_LOGS_TOKEN") {
    web.bearer_from_env("JOB_LOGS_TOKEN", url)
  } else {
    none
  }

  Service("the job logs", web.site(url), auth, timeout, first_attempt)
}

fn Service.new(
  name: Str,
  take site: web.Site,
  take auth: web.Auth?,
  timeout: Duration,
  first_attempt: FirstAttempt,
) -> Service {
  retry = web.Retry { max_attempts: 3, statuses: [408, 429, 500, 502, 503, 504] }
  Service { name, api: web.Client { site, auth, timeout, retry }, timeout, first_attempt }
}

data Query is Json { ids: List<Id>, cursor: Text? }

// Asks for the lines that mention any of these identifiers.
pub fn Service.search(self, ids: [Id]) -> Answer {
  // An answer has no failure only if every page was read.
  claim (result.failure is none) == (Service.read_pages returned _)

  var answer = Answer {}
  tasks.limit_waits(@timeout, () => @read_pages(ids, edit answer)) catch e {
    answer.failure = match e {
      error.Error(failed) => failed.operator_message()
      json.Error(invalid) => "its answer isn't a page of entries: {invalid}"
      RepeatedCursor(_) => "it gave the same cursor twice"
    }
  }

  answer
}

type RepeatedCursor {}

fn Service.read_pages(self, ids: [Id], edit answer: Answer) {
  claim answer.failure == old answer.failure
  claim if succeeds { Service.fetch never failed and add_lines never failed }
  claim if succeeds {
    last Service.fetch returned page
      and page.at("next").opt_text() returns next
      and (next else "").is_empty()
  }

  var query = Query { ids, cursor: none }, cursors = Set<Text>()
  loop {
    page = @fetch(query)
    add_lines(page.root(), @first_attempt, edit answer)

    cursor = page.at("next").opt_text() else return
    if cursor.is_empty() { return }
    if not cursors.add(cursor) { fail RepeatedCursor {} }
    query.cursor = cursor
  }
}

fn Service.fetch(self, query: Query) -> json.Doc {
  body = json.encode(query)
  request = web.Request {
    method: "POST",
    body: :json(body),
    effect: :reads,
    max_body: json.max_size,
    decompress: true,
  }

  response = @api.request("/search", request)

  // A stray byte or a repeated field in one log line mustn't lose the whole page.
  options = json.Options { allow_duplicates: true, keep_deeper_raw: true }
  json.parse_with(response.full_body().utf8_lossy(), options)
}

fn add_lines(page: json.Node, first_attempt: FirstAttempt, edit answer: Answer) {
  claim answer.failure == old answer.failure

  // A line that can't be read is never passed over in silence.
  claim if entries.read failed _ { not answer.unreadable.is_empty() }
  claim answer.unreadable.size >= (old answer.unreadable).size

  // Go writes an empty list as null. But with no such field at all, this is some other answer.
  if page.get("entries") is some(lines) and not lines.has_value() { return }

  for line in page.at("entries").items() {
    entry = entries.read(line, first_attempt) catch e {
      answer.unreadable.push(Unreadable { line: line.json(), reason: "{e}" })
      continue
    }

    answer.entries.push(entry else continue)
  }
}
