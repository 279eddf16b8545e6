import ./diagnosis { diagnose }

test "every fault that was planted in the sample is found, and nothing else" {
  history = sample_history(seed: each(1..=12))
  found = diagnose(history).causes.filter(cause => cause.kind != :lone).map(cause => {
    label = cause.machine.map(machine => history.machines[machine]) else cause.kind.name
    "{label}: {cause.tests.map(test => history.tests[test].name).join(" ")}"
  })

  expect found.sorted() == [
    "broken: api/webhooks auth/oauth net/tls",
    "broken: db/backup db/indexes db/migrate db/pool db/replicas",
    "broken: mail/digest mail/templates",
    "broken: search/ranking search/reindex",
    "broken: ui/calendar",
    "unreliable: api/rate_limit",
    "unreliable: net/reconnect net/websocket sync/resume",
    "unreliable: sync/conflicts",
    "unreliable: ui/drag_drop",
    "windows-1: files/locking files/permissions files/symlinks files/watcher",
  ]
}

test "every fault that was planted in the sample with platforms is one finding, and nothing else is" {
  history = platforms_sample(seed: each(1..=12))
  found = diagnose(history).causes.filter(cause => cause.kind != :lone).map(cause => {
    label = cause.machine.map(machine => history.machines[machine]) else cause.kind.name
    (names, platforms) = (history.names_of(cause.tests), history.platforms_of(cause.tests))
    "{label}: {names.join(" ")} on {platforms.join(" ")}"
  })

  expect found.sorted() == [
    "broken: db/migrate db/pool on linux mac win",
    "broken: files/locking files/symlinks on win",
    "linux-2: net/dns net/proxy on linux",
    "unreliable: net/reconnect on linux mac win",
  ]
}
