// The stored data, and the rules that every change to it follows.
import server/saved_state { Tx }
import server/store

// A member, with the name that they had at the time.
pub data Person { id: Text, name: Text }

pub type Title = Text where 1 <= it.size <= 300

pub data Conversation { customer: Person, subject: Title }

pub type State { pub conversations: store.Table<Text, Conversation> = store.Table() }
pub State is store.Tables

pub const database = saved_state.Database<State>.new()

pub State is saved_state.Stored {
  keeps_members = true

  fn rules(before: State, after: State, edit tx: Tx) {
    // A new table won't compile until it's listed here.
    State { conversations } = after

    stays_with_customer = conversations.all_changes(before.conversations, (_, was, now) => {
      now?.customer.id == some(was?.customer.id else tx.user_id)
    })

    tx.guard_rule("a conversation stays with the customer who opened it", stays_with_customer)
  }
}
