// These tests run the real main on a simulated network, disk and clock.
import json
import tasks
import server/scenarios { checkpoint, power_loss, send_sigterm, set_disk_fault, start, write_bytes }
import ./helpers/samples { split_trust, three_labels }

with scenarios

const tokens = "TOKENS=sara:sara-0123456789abcdef,omid:omid-0123456789abcdef"

// Starts the server, with a connection for each of the two coders that's named after them.
fn with_server(scenario: fn()) {
  scenarios.run(main, settings: [tokens, "--listen", "127.0.0.1:8090"], () => {
    for coder in ["sara", "omid"] { connect(coder, coder) }
    scenario()
  })
}

fn connect(connection: Str, coder: Str) {
  expect send(connection, "login {coder}-0123456789abcdef") == "\{\"coder\":\"{coder}\"}"
}

// Sends a request on the named connection, which stays open. Returns the reply, which is empty if
// there wasn't one.
fn send(connection: Str, request: Str) -> Text {
  write_bytes(connection, "{request}\n", 10s).bytes().utf8_lossy().trim_end()
}

fn is_error(reply: Str, code: Str) -> Bool { reply.starts_with("\{\"error\":\"{code}\"") }

fn all_ok(connection: Str, requests: [Str]) {
  for request in requests { expect not send(connection, request).starts_with(`{"error"`) }
}

// ## Studies to start from

// Sara has labeled "trust" in one interview, and has a draft that splits that theme.
fn prepare_split() {
  all_ok("sara", [
    `interview one "I trust my mother"`,
    "theme trust",
    "label one 2 7 trust",
    "draft split trust into kin state",
  ])
}

fn prepare_three_labels() {
  for (coder, request) in three_labels { all_ok(coder, [request]) }
}

// Sara's draft splits trust, and decides the last of its three labels.
fn prepare_exception() {
  prepare_three_labels()
  all_ok("sara", [split_trust, "draft assign institutional 3"])
}

const defaults_two = `{"changed":3,"awaiting_review":0,"needs_decision":[],"defaulted":2}`

// The replies to `themes`, `review` and `draft` once that has been committed.
const after_defaults: List<Text> = [
  `{"items":[{"theme":"institutional","labels":1,"passages":1,"characters":17,"awaiting_review":0},{"theme":"personal","labels":2,"passages":2,"characters":32,"awaiting_review":0}]}`,
  `{"items":[],"next":null}`,
  `{"items":[]}`,
]

fn split_as_seen_on(connection: Str) -> List<Text> {
  ["themes", "review", "draft"].map(request => send(connection, request))
}

// The interview has "trust" at 0, 23 and 45.
fn prepare_search() {
  interview = `interview e "Trust is hard.\nI don\u2019t trust  the bank. I distrust it.\r\nMy mother\u2019s caf\u00e9."`
  expect send("sara", interview) == `{"interview":"e","characters":72}`
  expect send("sara", "theme trust") == `{"theme":"trust"}`
}

// ## Connections

test "without a valid token, the connection is closed and nothing runs" {
  with_server(() => {
    first_line = each("theme a", "login", "login ", "login sara", "")
    reply = write_bytes("stranger", "{first_line}\ntheme a\n", 1s)
    expect reply.bytes().utf8_lossy().lines() is [line] and is_error(line, "not_signed_in")
    expect reply.is_closed()
    expect send("sara", "theme a") == `{"theme":"a"}`
  })
}

test "a client has a minute to sign in, and can then stay quiet for longer" {
  with_server(() => {
    expect write_bytes("stranger", "", 70s).is_closed()
    expect send("sara", "theme a") == `{"theme":"a"}`
  })
}

test "a coder whose name in TOKENS has an Arabic yeh owns her work under the Persian spelling" {
  settings = ["TOKENS=ل\u{64a}لا:leila-0123456789abcdef", "--listen", "127.0.0.1:8090"]
  scenarios.run(main, settings: settings, () => {
    expect send("sara", "login leila-0123456789abcdef") == `{"coder":"لیلا"}`
    prepare_split()
    expect send("sara", "query trust by لیلا").starts_with(`{"passages":1,`)
    expect send("sara", "unlabel 1") == `{"removed":1}`
  })
}

test "a connection acts as the coder who signed in on it" {
  with_server(() => {
    prepare_split()
    expect is_error(send("omid", "unlabel 1"), "not_yours")
    expect is_error(send("omid", "commit"), "not_found")
    expect send("omid", "discard") == `{"discarded":0}`
    expect send("omid", "draft themes") == send("omid", "themes")
    expect send("sara", "discard") == `{"discarded":1}`
  })
}

test "a connection can still write after a day's work" {
  with_server(() => {
    for hour in 0..24 {
      expect not write_bytes("sara", "", 1h).is_closed()
      expect send("sara", "theme t{hour}") == "\{\"theme\":\"t{hour}\"}"
    }
  })
}

test "a shutdown doesn't wait for an idle client" {
  with_server(() => {
    expect is_error(send("sara", "dance"), "bad_request")
    since = checkpoint()
    send_sigterm()
    expect since.exit_codes() == [0]
    elapsed_ms = checkpoint().at - since.at
    expect elapsed_ms < 1000
  })
}

test "a line over the limit is refused, and none of it is run" {
  with_server(() => {
    expect is_error(send("sara", "theme a{" ".repeat(8 << 20)}"), "too_large")
    expect send("omid", "themes") == `{"items":[]}`
  })
}

// ## Each connection's last query

test "each connection pages through its own query" {
  with_server(() => {
    prepare_split()
    connect("laptop", "sara")
    expect send("sara", "query trust").starts_with(`{"passages":1,`)
    expect send("laptop", "draft query kin").starts_with(`{"passages":0,`)
    expect send("laptop", "commit").starts_with(`{"changed":1,`)
    expect send("sara", "quotes").contains(`"before":"I ","text":"trust","after":" my mother"`)
  })
}

test "after a refused query, autocode waits for one that's accepted on that connection" {
  with_server(() => {
    prepare_three_labels()
    all_ok("sara", ["theme x"])
    expect is_error(send("sara", "query wrod bank"), "bad_request")
    expect is_error(send("sara", "autocode x"), "not_found")

    connect("laptop", "sara")
    for connection in ["sara", "laptop"] { all_ok(connection, ["query trust"]) }
    refused = each("query wrod bank", `query word "bank`, "query nothing", "draft query nothing")
    expect send("sara", refused).starts_with(`{"error"`)
    for _ in 0..2 {
      expect is_error(send("sara", "autocode x"), "conflict")
      expect send("sara", "quotes").count(`"text":"I trust`) == 3
    }

    all_ok("sara", ["query word bank"])
    expect send("sara", "autocode x") == `{"added":1,"already":0,"first":4,"last":4}`
    expect send("laptop", "autocode x") == `{"added":3,"already":0,"first":5,"last":7}`
  })
}

test "a commit reports the labels that a colleague autocoded meanwhile" {
  with_server(() => {
    prepare_search()
    _ = send("omid", "draft split trust into personal institutional")
    _ = send("omid", "draft query word trust")
    expect is_error(send("omid", "autocode trust"), "conflict")
    _ = send("sara", "query word trust as paragraphs")
    expect send("sara", "autocode trust") == `{"added":2,"already":0,"first":1,"last":2}`
    expect send("omid", "commit") == `{"changed":2,"awaiting_review":2,"needs_decision":[1,2]}`
    expect is_error(send("sara", "autocode trust"), "conflict")
    expect is_error(send("sara", "autocode nothing"), "not_found")
    expect send("sara", "query word trust").ends_with(`"awaiting_review":0}`)
    expect send("sara", "query personal as paragraphs containing word bank")
      .ends_with(`"awaiting_review":2}`)
  })
}

// ## Restarts

test "a confirmed theme survives a power failure" {
  with_server(() => {
    expect send("sara", "theme اعتماد") == `{"theme":"اعتماد"}`
    power_loss()
    start([])
    connect("after", "sara")
    expect is_error(send("after", "theme اعتماد"), "exists")
  })
}

test "a draft outlasts a restart, and belongs to its coder on any connection" {
  with_server(() => {
    prepare_split()
    power_loss()
    start([])
    connect("laptop", "sara")
    connect("office", "omid")
    expect send("office", "draft") == `{"items":[]}`
    expect send("laptop", "draft review").contains(`"awaiting_review":["kin","state"]`)
  })
}

test "after a restart, a commit still knows what happened since its draft began" {
  with_server(() => {
    prepare_split()
    all_ok("omid", [
      "label one 11 17 trust",
      "label one 0 1 trust",
      "unlabel 3",
      "draft merge trust into faith",
    ])

    power_loss()
    start([])
    connect("laptop", "sara")
    expect send("laptop", "commit") == `{"changed":2,"awaiting_review":2,"needs_decision":[2]}`

    power_loss()
    start([])
    connect("office", "omid")
    expect send("office", "theme trust") == `{"theme":"trust"}`
    expect is_error(send("office", "commit"), "conflict")
    expect send("office", "label one 0 1 trust") == `{"label":4,"text":"I"}`
  })
}

test "after a restart, a commit still knows which names its draft made up" {
  with_server(() => {
    prepare_split()
    expect send("omid", "theme kin") == `{"theme":"kin"}`
    power_loss()
    start([])
    connect("laptop", "sara")
    refusal = send("laptop", "commit")
    expect is_error(refusal, "conflict") and refusal.contains("kin")
    expect send("laptop", "commit pooling kin").starts_with(`{"changed":1,`)
  })
}

test "a draft whose steps are all undone keeps its beginning, even through a restart" {
  with_server(() => {
    prepare_three_labels()
    all_ok("sara", ["draft split trust into persnal institutional"])
    all_ok("omid", ["label m 55 66 trust"])
    all_ok("sara", ["undo 1"])
    power_loss()
    start([])
    connect("laptop", "sara")
    expect send("laptop", "draft") == `{"items":[]}`
    expect is_error(send("laptop", "commit"), "not_found")
    expect send("laptop", split_trust) == `{"step":1}`
    expect send("laptop", "commit otherwise personal")
      == `{"changed":4,"awaiting_review":1,"needs_decision":[4],"defaulted":3}`
  })
}

test "what otherwise assigned outlasts a restart" {
  with_server(() => {
    prepare_exception()
    expect send("sara", "commit otherwise personal") == defaults_two
    power_loss()
    start([])
    connect("laptop", "sara")
    expect split_as_seen_on("laptop") == after_defaults
  })
}

test "after a restart, otherwise still knows who labeled meanwhile" {
  with_server(() => {
    prepare_exception()
    for coder in ["sara", "omid"] { _ = send(coder, "label m 2 7 trust") }
    power_loss()
    start([])
    connect("laptop", "sara")
    expect send("laptop", "commit otherwise personal")
      == `{"changed":5,"awaiting_review":1,"needs_decision":[5],"defaulted":3}`
  })
}

test "autocode skips only my own labels, outlasts a restart, and can be taken back" {
  with_server(() => {
    prepare_search()
    _ = send("sara", "label e 0 5 trust")
    _ = send("omid", "label e 23 28 trust")
    expect is_error(send("sara", "autocode trust"), "not_found")
    _ = send("sara", "query text trust")
    quotes = send("sara", "quotes")
    expect send("sara", "autocode trust") == `{"added":2,"already":1,"first":3,"last":4}`
    expect send("sara", "autocode trust") == `{"added":0,"already":3,"first":null,"last":null}`
    expect send("sara", "quotes") == quotes
    connect("phone", "sara")
    expect is_error(send("phone", "autocode trust"), "not_found")

    power_loss()
    start([])
    connect("laptop", "sara")
    expect send("laptop", "themes").contains(`"labels":4,"passages":3,"characters":15,`)
    expect is_error(send("laptop", "unlabel 1 to 4"), "not_yours")
    expect is_error(send("laptop", "unlabel 4 to 3"), "bad_request")
    expect send("laptop", "unlabel 3 to 9000000000000") == `{"labels_removed":2}`
    expect is_error(send("laptop", "unlabel 3 to 9000000000000"), "not_found")
    _ = send("laptop", "query text trust")
    expect send("laptop", "autocode trust") == `{"added":2,"already":1,"first":5,"last":6}`
  })
}

test "autocode doesn't make an interview count as read, even if its label is sent again" {
  with_server(() => {
    all_ok("sara", [
      `interview a "I trust my mother. She is old."`,
      `interview b "I trust no bank. Never."`,
      "theme trust",
      "theme money",
      "label a 0 17 trust",
    ])
    all_ok("omid", ["label a 0 17 trust"])
    all_ok("sara", ["label b 0 15 trust"])
    all_ok("omid", ["query word bank", "autocode money"])
    power_loss()
    start([])
    connect("office", "omid")
    unread = send("office", "agreement sara omid")
    expect unread.starts_with(`{"interviews":1,`)
    expect json.parse(unread).at("items").item(1).at("kappa").int() == 1

    expect send("office", "label b 11 15 money") == `{"label":4,"text":"bank"}`
    for prefix in ["", "draft"] {
      expect send("office", "{prefix} agreement sara omid") == unread
    }

    expect send("office", "compare sara omid").count(`"overall":{"kappa":1,`) == 2

    all_ok("office", ["label b 0 15 trust"])
    reply = json.parse(send("office", "agreement sara omid"))
    (money, trust) = (reply.at("items").item(0), reply.at("items").item(1))
    expect reply.at("interviews").int() == 2 and trust.at("kappa").int() == 1
    expect money.at("kappa").int() == 0 and money.at("only_second").int() == 4
  })
}

// ## Races

test "a label that races a commit is either reported or refused" {
  with_server(() => {
    prepare_split()
    (committed, labeled) = simulate(only: [], () => {
      tasks.all(() => send("sara", "commit"), () => send("omid", "label one 11 17 trust"))
    })

    if is_error(labeled, "conflict") {
      expect committed == `{"changed":1,"awaiting_review":1,"needs_decision":[]}`
    } else {
      expect labeled == `{"label":2,"text":"mother"}`
      expect committed == `{"changed":2,"awaiting_review":2,"needs_decision":[2]}`
    }
  })
}

test "a label that races a commit with otherwise is either reported or refused" {
  with_server(() => {
    prepare_exception()
    (committed, labeled) = simulate(only: [], () => {
      tasks.all(
        () => send("sara", "commit otherwise personal"),
        () => send("omid", "label m 36 53 trust"),
      )
    })

    if is_error(labeled, "conflict") {
      expect committed == defaults_two
    } else {
      expect committed == `{"changed":4,"awaiting_review":1,"needs_decision":[4],"defaulted":2}`
    }
  })
}

test "when a new theme races a commit that made up its name, one of them is refused" {
  with_server(() => {
    prepare_split()
    (committed, added) = simulate(only: [], () => {
      tasks.all(() => send("sara", "commit"), () => send("omid", "theme kin"))
    })

    expect is_error(committed, "conflict") != is_error(added, "exists")
  })
}

test "when two coders split the same theme at once, only one commit succeeds" {
  with_server(() => {
    prepare_split()
    expect send("omid", "draft split trust into near far") == `{"step":1}`
    replies = simulate(only: [], () => tasks.map(["sara", "omid"], coder => send(coder, "commit")))
    expect replies.count(reply => is_error(reply, "conflict")) == 1
    winner = if is_error(replies[0], "conflict") { `["near","far"]` } else { `["kin","state"]` }
    expect send("sara", "review").contains(winner)
  })
}

test "when two coders decide the same label at once, one is told" {
  with_server(() => {
    prepare_split()
    _ = send("sara", "commit")
    (first, second) = simulate(only: [], () => {
      tasks.all(() => send("sara", "assign kin 1"), () => send("omid", "assign state 1"))
    })

    expect is_error(first, "conflict") != is_error(second, "conflict")
    winner = if is_error(first, "conflict") { "state" } else { "kin" }
    expect send("sara", "labels").contains("\"theme\":\"{winner}\"")
  })
}

test "a draft's decisions are adopted whether a racing rename lands before or after them" {
  with_server(() => {
    prepare_three_labels()
    all_ok("sara", ["draft split trust into kin state other", "commit", "draft assign kin 1"])
    all_ok("sara", ["draft assign state 2 3"])
    all_ok("omid", ["draft merge other into misc"])
    replies = simulate(only: [], () => tasks.map(["sara", "omid"], coder => send(coder, "commit")))
    expect replies[0] == `{"changed":3,"awaiting_review":0,"needs_decision":[]}`
    expect replies[1].starts_with(`{"changed"`)
    expect json.parse(send("omid", "labels")).at("items").list(f: item => item.at("theme").text())
      == ["kin", "state", "state"]
  })
}

test "autocodes that race get runs of numbers of their own, and make no label twice" {
  with_server(() => {
    prepare_search()
    connect("laptop", "sara")
    connections = ["sara", "laptop", "omid"]
    for connection in connections { _ = send(connection, "query text trust") }
    replies = simulate(only: [], () => tasks.map(connections, each => send(each, "autocode trust")))
    expect replies.sorted() == [
      `{"added":0,"already":3,"first":null,"last":null}`,
      `{"added":3,"already":0,"first":1,"last":3}`,
      `{"added":3,"already":0,"first":4,"last":6}`,
    ]
  })
}

test "an autocode that races a commit is either reported whole or refused" {
  with_server(() => {
    prepare_search()
    _ = send("omid", "draft split trust into kin state")
    _ = send("sara", "query text trust")
    (committed, coded) = simulate(only: [], () => {
      tasks.all(() => send("omid", "commit"), () => send("sara", "autocode trust"))
    })

    if is_error(coded, "conflict") {
      expect committed == `{"changed":0,"awaiting_review":0,"needs_decision":[]}`
    } else {
      expect committed == `{"changed":3,"awaiting_review":3,"needs_decision":[1,2,3]}`
    }
  })
}

// ## Faults

test "a write that can't be saved says so, and can be repeated" {
  with_server(() => {
    set_disk_fault(:full)
    expect is_error(send("sara", "theme trust"), "not_saved")
    set_disk_fault(:ok)
    expect send("sara", "theme trust") == `{"theme":"trust"}`
  })
}

fn expect_whole_commit(commit: fn() -> Text) {
  prepare_split()
  (old_labels, new_labels) = (send("sara", "labels"), send("sara", "draft labels"))
  old_draft = send("sara", "draft")
  reply = commit()

  // A commit that got no reply may still be on its way to the disk, and land between the two reads.
  if reply.is_empty() { scenarios.wait(10s) }
  connect("after", "sara")
  outcome = (send("after", "labels"), send("after", "draft"))
  was_saved = outcome == (new_labels, `{"items":[]}`)
  was_dropped = outcome == (old_labels, old_draft)
  expect was_saved or (was_dropped and not reply.starts_with(`{"changed"`))
}

// This runs many times, each with a different fault inside `simulate`: a crash, a power loss, a
// full disk or a failed sync, at each write and sync in turn.
test "whatever fails, a commit happens whole or not at all, and a confirmed one is kept" {
  with_server(() => expect_whole_commit(() => simulate(() => send("sara", "commit"))))
}

test "a commit is whole if its connection is reset during a slow flush" {
  with_server(
    () => expect_whole_commit(
      () => simulate(
        replay: "random_fault(step, 1), random_fault(step, 2), random_fault(step, 5), order(3341913824), dice(567043)",
        () => send("sara", "commit"),
      )
    )
  )
}

test "whatever fails, a commit and what its otherwise assigns happen together or not at all" {
  with_server(() => {
    prepare_exception()
    before = split_as_seen_on("sara")
    reply = simulate(() => send("sara", "commit otherwise personal"))
    if reply.is_empty() { scenarios.wait(10s) }  // It may still be on its way to the disk.
    connect("after", "sara")
    seen = split_as_seen_on("after")
    expect (seen == after_defaults and not is_error(reply, "not_saved"))
      or (seen == before and reply != defaults_two)
  })
}

fn everything_on(connection: Str) -> List<Text> {
  ["interviews", "themes", "labels", "draft"].map(request => send(connection, request))
}

test "whatever fails, any other write that's confirmed is kept, and one that's refused isn't" {
  with_server(() => {
    prepare_split()
    before = everything_on("sara")
    request = each(
      "interview two text",
      "label one 11 17 trust",
      "unlabel 1",
      "draft assign kin 1",
      "undo 1",
      "discard",
    )
    reply = simulate(() => send("sara", request))

    connect("after", "sara")
    if reply.is_empty() or is_error(reply, "unconfirmed") { return }
    expect (everything_on("after") == before) == is_error(reply, "not_saved")
  })
}

fn label_numbers(connection: Str) -> List<Int> {
  json.parse(send(connection, "labels")).at("items").list(f: item => item.at("label").int())
}

test "whatever fails, autocode and a range's unlabel happen whole or not at all" {
  with_server(() => {
    prepare_search()
    for at in 0..4 { _ = send("sara", "label e {at} 5 trust") }
    _ = send("sara", "query text trust")
    request = each("autocode trust", "unlabel 2 to 4")
    if_saved: List<Int> = if request == "autocode trust" { [1, 2, 3, 4, 5, 6] } else { [1] }
    reply = simulate(() => send("sara", request))

    connect("after", "sara")
    numbers = label_numbers("after")
    expect numbers == if_saved or numbers == [1, 2, 3, 4]
    if reply.is_empty() or is_error(reply, "unconfirmed") { return }
    expect (numbers == if_saved) != is_error(reply, "not_saved")
  })
}
