// A help desk that follows saved passages into the replies that agents make of them, and sends a
// later correction only to the people who received the faulty line. NOTES.md has its rules.

import cores
import settings
import system
import server/auth
import server/config
import server/http
import server/members
import server/saved_state
import ./access
import ./accounts
import ./conversations
import ./join_code { JoinCode }
import ./passages
import ./recipients
import ./replies
import ./reviews
import ./state { admin_role, agent_role, database }
import ./sweep

// Only agents' routes and the sweep have the stored data to themselves. Any other route has to go
// through src/access.stet, apart from those for accounts and the one that opens a conversation.
claim never uses saved_state.Database.read except [
  add_agent_routes,
  access.list_conversations,
  access.list_messages,
]

claim never uses saved_state.Database.write except [
  add_agent_routes,
  access.write_in_own,
  conversations.open,
  accounts.set_role,
]

claim never uses saved_state.Database.change except [
  sweep.start,
  members.sign_up_by_name,
  members.log_in_by_name,
  members.log_out,
  members.add_admin_from_env,
]

claim never uses saved_state.Database.state except [sweep.start, saved_state.Database.read]
claim never uses saved_state.Database.watch except [sweep.start]

// Nobody signs up until their request has passed the check of the join code.
claim before members.sign_up_by_name(request, _) { JoinCode.check(_, request) returned _ }

fn add_agent_routes(edit router: http.Router<Text>) {
  claim before http.Router.adds(_, route, _) { route.entry is :staff }

  passages.add_routes(edit router)
  replies.add_routes(edit router)
  recipients.add_routes(edit router)
  reviews.add_routes(edit router)
}

fn add_routes(edit router: http.Router<Text>, pace: sweep.Pace) {
  accounts.add_routes(edit router)
  conversations.add_routes(edit router)
  add_agent_routes(edit router)
  sweep.start(edit router, pace)
  router.health("/healthz", () => true)
}

fn sign_in(request: http.SignInRequest) -> auth.SignIn<Text> {
  members.identify_caller(request, database.members())
}

pub fn main() { serve(sweep.Pace {}) }

pub fn serve(pace: sweep.Pace) {
  system.private_file_modes()  // so that this machine's other users can't read what it saves
  host = settings.host("HOST") else "127.0.0.1"
  port = settings.port("PORT") else 8080
  http_config = http.Config { max_body: 256 << 10, logged_params: ["id"], staff_role: agent_role }

  // Check the settings first, since opening the data may upgrade it, and that can't be undone.
  http_config.validate(host)
  required = JoinCode.from_env()
  with saved_state.Store = database.open(), settings.Given = settings.give(required) {
    members.add_admin_from_env("ADMIN_NAME", "ADMIN_PASSWORD", database, admin_role)
    cores.each(config.core_count(port), _ => {
      http.serve(
        host,
        port,
        http_config,
        sign_in,
        http.coded_errors,
        router => add_routes(edit router, pace),
        store: database.upkeep(),
      )
    })
  }
}
