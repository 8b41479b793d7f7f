// Runs generated days at the help desk on both the server and a plain model. The model is told what
// the agent did with each line, which the server has to work out from the text.
import server/scenarios { kill, start, wait }
import ./desk { new_agent, open_conversation, save_passage, sign_up, with_server }

type Customer = ann | bo
type Tool = make | sbatch | quota
type Treatment = keep | change | trim | remove
data Draft { customer: Customer, treatments: [Treatment; 3], is_reversed: Bool }
type Action = send(Draft) | correct(Tool) | read_all(Customer) | answer | dismiss | crash
type Actions = List<Action> where it.size <= 20

// The passage has a line for each tool, and no two of them share a word.
fn wording(tool: Tool, user: Str, revision: Int) -> Text {
  "{tool.name} {user} {tool.name}{revision} {tool.name}ing {tool.name}ed"
}

data SentLine {
  customer: Customer,
  reply: Int,
  line: Int,
  tool: Tool,
  is_edited: Bool,
  is_with_agent: Bool = false,
}

// `of` is a position in `Model.sent`.
data Shown { of: Int, now: Text, is_read: Bool = false }

data Model {
  revisions: [Int; 3] = [0; 3],
  last_message: [Int; 2] = [1; 2],
  sent: List<SentLine> = [],
  shown: List<Shown> = [],
}

fn Model.version(self) -> Int { 1 + @revisions.sum() }

// Returns the reply's lines.
fn Model.send(edit self, draft: Draft) -> List<Text> {
  customer = draft.customer
  @last_message[Int(customer)] += 1
  var lines: List<Text> = ["Hello {customer.name},"]
  tools: [Tool] = if draft.is_reversed { Tool.all.reversed() } else { Tool.all }
  for tool in tools {
    treatment = draft.treatments[Int(tool)]
    text = wording(tool, customer.name, @revisions[Int(tool)])
    match treatment {
      :keep => lines.push(text)
      :change => lines.push("{text} --mine")
      :trim => lines.push("Please try {tool.name} {customer.name} first.")
      :remove => continue
    }

    is_edited = treatment is not :keep
    reply = @last_message[Int(customer)]
    @sent.push(SentLine { customer, reply, line: lines.size, tool, is_edited })
  }

  lines
}

fn Model.tell(edit self, of: Int, now: Str) {
  @last_message[Int(@sent[of].customer)] += 1
  @shown.retain(shown => shown.of != of or shown.is_read)
  @shown.push(Shown { of, now })
}

fn Model.correct(edit self, tool: Tool) {
  @revisions[Int(tool)] += 1
  for of, line in copy @sent {
    if line.tool != tool { continue }
    if line.is_edited {
      @sent[of].is_with_agent = true
    } else {
      @tell(of, wording(tool, line.customer.name, @revisions[Int(tool)]))
    }
  }
}

test "the server agrees with a plain model" (first: Draft, rest: Actions) with scenarios {
  set_time_limit(120s)
  with_server(() => {
    (gus, clients) = (new_agent("gus"), Customer.all.map(customer => sign_up(customer.name)))
    paths = clients.map(client => open_conversation(client))
    passage =
      save_passage(gus, Tool.all.map(tool => wording(tool, `{{user}}`, 0)).map(it => it[..]))
    var model = Model {}, actions: List<Action> = [:send(first)]
    actions.extend(rest)
    for step, action in actions {
      match action {
        :send(draft) => {
          lines = model.send(draft)
          path = paths[Int(draft.customer)]
          details: [(Text, Text)] = [("user", draft.customer.name)]
          sent = desk.reply(gus, path, [passage], [lines.join("\n")], details, model.version())
          expect sent.status() == 201
        }
        :correct(tool) => {
          fixed = wording(tool, `{{user}}`, model.revisions[Int(tool)] + 1)
          expect desk.correct(gus, passage, model.version(), [(Int(tool) + 1, fixed)]).status()
            == 201
          model.correct(tool)
          wait(2s)
        }
        :read_all(customer) => {
          body = "\{\"through\":{model.last_message[Int(customer)]}}"
          expect clients[Int(customer)].post("{paths[Int(customer)]}/read", body).status() == 204
          for edit shown in model.shown {
            if model.sent[shown.of].customer == customer { shown.is_read = true }
          }
        }
        :answer | :dismiss => if model.sent.any(line => line.is_with_agent) {
          review = gus.get("/reviews?limit=1")
          of = model.sent.find_where(line => {
            paths[Int(line.customer)].ends_with(review.text_at("items.0.conversation"))
              and (line.reply, line.line)
                == (review.int_at("items.0.reply"), review.int_at("items.0.line"))
          }) else panic("the review is about a line that wasn't sent")

          expect model.sent[of].is_with_agent
          model.sent[of].is_with_agent = false
          (id, was) = (review.text_at("items.0.id"), review.text_at("items.0.was"))
          if action is :answer {
            expect desk.answer(gus, id, was, "answer {step}").status() == 201
            model.tell(of, "answer {step}")
          } else {
            expect gus.delete("/reviews/{id}").status() == 204
          }
        }
        :crash => {
          kill()
          start([])
        }
      }

      with_agent = model.sent.count(line => line.is_with_agent)
      expect gus.get("/reviews?limit=200").int_at("items.size") == with_agent
      for i, customer in Customer.all {
        theirs = model.shown.filter(shown => model.sent[shown.of].customer == customer)
        expect desk.corrections(clients[i], paths[i]) == theirs.map(shown => shown.now)
      }
    }
  })
}
