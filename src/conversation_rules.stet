// What `State.rules` asks of conversations and their messages: who may write them, and how much.
// The rules about what a correction says are in src/correction_rules.stet.
import server/saved_state { Tx }
import ./state { agent_role, State }

pub fn check_conversations(before: State, after: State, edit tx: Tx) {
  stays_with_customer = after.conversations.all_changes(before.conversations, (_, was, now) => {
    now?.customer.id == some(was?.customer.id else tx.user_id)
  })

  kept_stays_with_customer =
    tx.keeps_rule("a conversation stays with the customer who opened it", stays_with_customer)
  proved require kept_stays_with_customer

  read_by_customer = after.conversations.all_changes(before.conversations, (_, was, now) => {
    was?.read_through == now?.read_through or now?.customer.id == some(tx.user_id)
  })

  kept_read_by_customer =
    tx.keeps_rule("only its customer marks a conversation as read", read_by_customer)
  proved require kept_read_by_customer
}

pub fn check_messages(before: State, after: State, edit tx: Tx) {
  messages_are_fixed = after.messages.all_old_rows(before.messages, _ => false)
  kept_messages_are_fixed = tx.keeps_rule("a message never changes", messages_are_fixed)
  proved require kept_messages_are_fixed

  true_senders = after.messages.all_changes(before.messages, ((id, _), _, now) => match now?.body {
    some(:question(question)) => question.customer.id == tx.user_id
      and after.conversations.get(id)?.customer.id == some(tx.user_id)
    some(:reply(reply)) => reply.agent.id == tx.user_id and tx.role >= agent_role
    some(:correction(correction)) => correction.agent is none
      or (correction.agent?.id == some(tx.user_id) and tx.role >= agent_role)
    none => true
  })

  kept_true_senders =
    tx.keeps_rule("a message comes from its sender, who may write there", true_senders)
  proved require kept_true_senders
}

// These limit what one customer can store.
const max_questions = 5_000
const max_bytes_written = 5_000_000

// The size of all the subjects and texts that a customer has written.
fn bytes_written_by(state: State, customer: Str) -> Int {
  state.conversations.sum_by(it => it.opened_by, customer)
    + state.messages.sum_by(it => it.asked_by, customer)
}

pub fn check_limits(before: State, after: State, edit tx: Tx) {
  tx.guard_rule(
    "a customer writes at most 5,000 messages",
    after.messages.count_by(it => it.asked_by, tx.user_id) <= max_questions,
    message: "You have written too many messages.",
  )

  // Older data may be over the limit, and its customer can still make changes that add nothing.
  written = bytes_written_by(after, tx.user_id)
  tx.guard_rule(
    "a customer writes at most 5,000,000 bytes",
    written <= max_bytes_written or written <= bytes_written_by(before, tx.user_id),
    message: "That would take you over the limit on how much you can write.",
  )
}
