// Runs generated days at the help desk on both the server and the model in src/model.tests.
import json { Json }
import server/scenarios { TestClient, kill, start, wait }
import ./desk { Source, new_agent, open_conversation, save_passage, sign_up, with_server }
import ./model {
  Agent, Customer, Plan, Fix, Model, Passage, Pick, Place, Recipient, Review, Notice,
}

// `read` leaves that many of the last messages unread. `accept` sends a review's suggested wording,
// and `merge` its merged line. `change_role` dismisses an agent, or appoints them again.
type Action =
  | send(Plan)
  | correct(Fix)
  | reword(Fix)
  | read(Customer, Pick)
  | answer(Pick)
  | accept(Pick)
  | merge(Pick)
  | dismiss(Pick)
  | change_role(Agent)
  | crash

type Actions = List<Action> where it.size <= 20

// The lists are by Agent, by Customer or by Passage.
data Day {
  model: Model,
  agents: List<TestClient>,
  clients: List<TestClient>,
  paths: List<Text>,
  passages: List<Text>,
  read_through: List<Int> = List.filled(Customer.all.size, 0),
}

fn Day.new() -> Day {
  plain = Model.new()
  agents = Agent.all.map(it => if it is :boss { desk.log_in(it.name) } else { new_agent(it.name) })
  gus = agents[Int(Agent.gus)]
  clients = Customer.all.map(customer => sign_up(customer.name))
  paths = clients.map(client => open_conversation(client))
  passages = Passage.all.map(passage => save_passage(gus, [plain.lines(passage).join("\n")]))
  Day { model: plain, agents, clients, paths, passages }
}

fn Day.acting_for(self, agent: Agent) -> TestClient { @agents[Int(@model.acting_for(agent))] }

fn Day.messages(self, customer: Customer) -> List<json.RawJson> {
  desk.items<json.RawJson>(@clients[Int(customer)], "{@paths[Int(customer)]}/messages")
}

data Numbered is Json { number: Int, type: Text }

fn Day.last_number(self, customer: Customer) -> Int {
  @messages(customer).map(item => item.decode<Numbered>().number).last() else 0
}

// Each correction that's shown, and its number.
fn Day.shown(self, customer: Customer) -> List<(Notice, Int)> {
  @messages(customer).filter_map(item => {
    numbered = item.decode<Numbered>()
    if numbered.type == "correction" { (item.decode<Notice>(), numbered.number) } else { none }
  })
}

data ListedReview is Json {
  id: Text,
  agent: Agent,
  conversation: Text,
  reply: Int,
  line: Int,
  why: Text,
  reason: Text,
  faulty: Text,
  was: Text,
  suggested: Text,
  merged: Text?,
}

// Each review in an agent's own list, and its id. The pages are short, so that there are several.
fn Day.own_list(self, reader: Agent) -> List<(Review, Text)> {
  desk.items<ListedReview>(@agents[Int(reader)], "/reviews", limit: 5).map(listed => {
    ListedReview { id, agent, conversation, reply, line, why, reason, .. } = listed
    ListedReview { faulty, was, suggested, merged, .. } = listed
    at = @paths.find("/conversations/{conversation}") else panic("an unknown conversation")
    place = Place { customer: Customer.all[at], reply, line }
    (Review { place, agent, why, reason, faulty, was, suggested, merged }, id)
  })
}

// Every open review should be in one of the current agents' lists.
fn Day.reviews(self) -> List<(Review, Text)> {
  Agent.all.filter(agent => @model.is_agent(agent)).flat_map(agent => {
    listed = @own_list(agent)
    expect in_any_order(listed.map(it => it.0)) == in_any_order(@model.own_list(agent))
    listed
  })
}

fn Day.send(edit self, plan: Plan) {
  sources = plan.passages().map(passage => Source {
    passage: @passages[Int(passage)],
    version: @model.version(passage),
    details: Map.of_pairs(plan.details(passage)),
  })

  // A correction may take the next number, so the model is told which one the reply got.
  var rehearsal = copy @model
  text = rehearsal.send(plan, 0).join("\n")
  sent = desk.reply_from(@acting_for(plan.agent), @paths[Int(plan.customer)], sources, text)
  _ = @model.send(plan, sent.int_at("number"))
}

fn Day.correct(edit self, fix: Fix) {
  if @model.lines(fix.passage).is_empty() { return }
  version = @model.version(fix.passage)
  expect desk.correct(@acting_for(:gus), @passages[Int(fix.passage)], version, @model.correct(fix))
      .status()
    == 201
}

fn Day.reword(edit self, fix: Fix) {
  if @model.lines(fix.passage).is_empty() { return }
  (id, version) = (@passages[Int(fix.passage)], @model.version(fix.passage))
  expect desk.reword(@acting_for(:gus), id, version, @model.reword(fix)).status() == 201
}

fn Day.read(edit self, customer: Customer, left: Pick) {
  (from, through) = (@read_through[Int(customer)], max(@last_number(customer) - left, 0))
  @model.read(customer, @shown(customer).filter(it => from < it.1 <= through).map(it => it.0))
  @read_through[Int(customer)] = max(from, through)
  body = json.object().put("through", through).finish()
  expect @clients[Int(customer)].post("{@paths[Int(customer)]}/read", body).status() == 204
}

// Answers a review with the wording that `decide` returns, or dismisses it if there's none.
fn Day.settle(edit self, pick: Pick, decide: fn(Review) -> Text?) {
  open = @model.reviews()
  if open.is_empty() { return }
  position = pick % open.size
  (review, id) = @reviews().first_where(it => it.0 == open[position]) else panic("it isn't listed")
  now = decide(review)
  if now is some(wording) {
    status = desk.answer(@acting_for(:gus), id, review.was, wording).status()
    expect status == if wording == review.was { 400 } else { 201 }
    if status == 400 { return }
  } else {
    expect @acting_for(:gus).delete("/reviews/{id}").status() == 204
  }

  @model.settle(position, @model.acting_for(:gus).name, now)
}

// The admin can't be made an ordinary agent or a customer, so there's always one.
fn Day.change_role(edit self, agent: Agent) {
  (boss, path, was_agent) = (@acting_for(:boss), "/agents/{agent.name}", @model.is_agent(agent))
  if agent is :boss {
    expect boss.put(path, "").status() == 403 and boss.delete(path).status() == 403
    return
  }

  changed = if was_agent { boss.delete(path) } else { boss.put(path, "") }
  expect changed.status() == 204
  @model.set_is_agent(agent, not was_agent)
}

fn in_any_order<T: Shown>(items: [T]) -> List<Text> { items.map(item => "{item}").sorted() }

fn Day.is_correcting(self) -> Bool {
  @passages.any(id => @acting_for(:gus).get("/passages/{id}").json_at("is_correcting") == "true")
}

// Waits for the corrections to go out, since the model sends them at once.
fn Day.compare(self) {
  expect scenarios.becomes_true(10m, () => not @is_correcting())
  expect in_any_order(@reviews().map(it => it.0)) == in_any_order(@model.reviews())
  for passage in Passage.all {
    listed =
      desk.items<Recipient>(@acting_for(:gus), "/passages/{@passages[Int(passage)]}/recipients")
    expect in_any_order(listed) == in_any_order(@model.recipients(passage))
  }

  for customer in Customer.all {
    expect in_any_order(@shown(customer).map(it => it.0)) == in_any_order(@model.shown(customer))
  }
}

// The lines that one correction changes in one reply may come in any order.
fn Day.compare_order(self) {
  for customer in Customer.all {
    expect @shown(customer).map(((it, _)) => (it.reply, it.reason))
      == @model.shown(customer).map(it => (it.reply, it.reason))
  }
}

fn Day.act(edit self, action: Action, step: Int) {
  match action {
    :send(plan) => @send(plan)
    :correct(fix) => @correct(fix)
    :reword(fix) => @reword(fix)
    :read(customer, left) => @read(customer, left)
    :answer(pick) => @settle(pick, _ => "answer {step}")
    :accept(pick) => @settle(pick, review => review.suggested)
    :merge(pick) => @settle(pick, review => review.merged)
    :dismiss(pick) => @settle(pick, _ => none)
    :change_role(agent) => @change_role(agent)
    :crash => {
      kill()
      start([])
    }
  }
}

fn run_day(actions: [Action]) {
  with_server(() => {
    var day = Day.new()
    for step, action in actions {
      day.act(action, step)
      day.compare()
      day.compare_order()
    }
  })
}

test "the server agrees with a plain model" (first: Plan, rest: Actions) with scenarios {
  set_time_limit(120s)
  run_day([Action.send(first)] + rest)
}

// Generated lists are mostly short, and some cases take several corrections to one line.
test "the server agrees with the model through a long day" (
  rounds: [(Plan, Fix, Action, Fix, Action); 6],
) with scenarios {
  set_time_limit(120s)
  run_day(rounds.flat_map(((plan, fix, action, next_fix, next_action)) => {
    [Action.send(plan), :correct(fix), action, :correct(next_fix), next_action]
  }))
}

type FewLines = Int where 1 <= it <= 3

// A step comes between some of the actions, and often ends partway through a reply.
test "the model agrees when replies, corrections and crashes overtake a slow sweep" (
  rounds: [(Plan, [Fix; 2], Action?); 6],
  lines: FewLines,
) with scenarios {
  set_time_limit(120s)
  desk.with_slow_server(lines, () => {
    var day = Day.new()
    for step, (plan, fixes, other) in rounds {
      day.send(plan)
      for fix in fixes { day.correct(fix) }
      wait(400ms)
      action = other else continue

      // What these do depends on which corrections have arrived.
      if action is :read(_, _) | :answer(_) | :accept(_) | :merge(_) | :dismiss(_) { day.compare() }
      day.act(action, step)
    }

    day.compare()
  })
}

test "the model agrees when lines are reworded between corrections, which may still be going out" (
  rounds: [(Plan, Fix, Fix, Fix, Action); 5],
  lines: FewLines,
) with scenarios {
  set_time_limit(120s)
  desk.with_slow_server(lines, () => {
    var day = Day.new()
    for step, (plan, rewording, fix, next_rewording, action) in rounds {
      day.send(plan)
      day.reword(rewording)
      day.correct(fix)
      wait(400ms)
      day.reword(next_rewording)
      if action is not :send(_) | :correct(_) | :crash { day.compare() }
      day.act(action, step)
    }

    day.compare()
  })
}
