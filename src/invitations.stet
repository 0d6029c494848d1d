// An invitation lasts only as long as its sender's right to send it.
import server/backend { Tx }
import server/members
import ../share/roles
import ./account
import ./state { SentInvitation, State, database }

// Call this once someone has been disabled or demoted. It ends each invitation that they could no
// longer send, and returns the names of those whom that disabled.
pub fn end_those_from(edit db: State, edit tx: Tx, sender_id: Str) -> List<Text> {
  sender = tx.members.get(sender_id) else panic("they've just been disabled or demoted")
  var names = List<Text>()
  for id in db.invitations.all().keys() {
    if db.invitations.get(id)?.sender != sender_id { continue }
    invitee = tx.members.get(id) else panic("withdrawing an invitation removes its row")
    may_invite = roles.with_rank(sender.role).may_invite(roles.with_rank(invitee.role))
    if not invitee.invited or (may_invite and not sender.disabled) { continue }

    db.invitations.put(id, SentInvitation { sender: sender_id, has_lapsed: true })
    if not invitee.disabled {
      // The caller's right to act on the sender covers this, even if the invitee outranks them.
      members.disable(edit tx, id, members.allowed_by_app(), database)
      names.push(account.name_of(db, id))
    }
  }

  names
}
