// What `State.rules` asks of a passage's versions.
import server/saved_state { Tx }
import ./state { agent_role, State }

pub fn check_versions(before: State, after: State, edit tx: Tx) {
  versions_are_fixed = after.versions.all_changes(before.versions, (_, was, _) => {
    was is none and tx.role >= agent_role
  })

  kept_versions_are_fixed =
    tx.keeps_rule("only an agent adds a version, and it never changes", versions_are_fixed)
  proved require kept_versions_are_fixed

  lines_stay = after.versions.all_changes(before.versions, ((id, number), _, now) => {
    version = now else return true
    number == 1
      or version.fix is not none
      or after.versions.get((id, number - 1))?.lines.size == some(version.lines.size)
  })

  tx.guard_rule("a rewording has as many lines as the version before", lines_stay)
}
