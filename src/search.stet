// Searches both services for a request's entries.
import tasks
import ./entries { Entry, Id }
import ./service { Service }

// `failures` has a message for each service that couldn't be searched to the end. `unreadable` has
// one for each line that couldn't be read.
pub data Findings { entries: List<Entry>, failures: List<Text>, unreadable: List<Text> }

pub fn gather(services: [Service], request: Id) -> Findings {
  var findings = Findings { entries: [], failures: [], unreadable: [] }
  for at, answer in tasks.map(services, service => service.search([request])) {
    name = services[at].name
    findings.entries.extend(answer.entries)
    if answer.failure is some(reason) { findings.failures.push("couldn't search {name}: {reason}") }
    for damaged in answer.unreadable {
      findings.unreadable.push("an entry in {name} can't be read: {damaged.reason}")
    }
  }

  findings
}
