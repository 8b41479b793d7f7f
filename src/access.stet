// Who may do what.
import server/saved_state { Tx }
import ./state { Person }

// The member who is making a change.
pub fn author(tx: Tx) -> Person {
  member = tx.members.get(tx.user_id) else panic("a signed-in caller is a member")
  Person { id: tx.user_id, name: member.name }
}
