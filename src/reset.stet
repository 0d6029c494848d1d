// Choosing a password by a mailed link, for someone who has forgotten theirs or has been invited.
import calls
import error
import server/backend { Password, Session }
import server/backend_password_reset
import ./account_mail
import ./state { database }

// This succeeds whether or not the address has an account, so it can't be used to look for members.
export mutation send_link(edit session: Session, email: Text) by anyone {
  account_mail.check_can_send()
  backend_password_reset.request(session, email, database)
}

// The function that `finish` runs in its transaction can only fail with an `error.Error`, and not
// with a refusal for the page. So it fails with this code, which undoes the change, and the refusal
// is made outside.
const lapsed_code = "lapsed"

// A link works once. This signs the member out everywhere, and doesn't sign them in.
export mutation set_password(edit session: Session, code: Text, password: Password) by anyone {
  backend_password_reset.finish(session, code, password, database, (draft, member) => {
    // Disabling someone ends the links that they've been sent. But a mail that the relay has held
    // up still goes out, with a new link, if they're enabled meanwhile.
    if draft.state.invitations.get(member.id)?.has_lapsed == true {
      fail error.forbidden(code: lapsed_code)
    }
  }) catch error.Error(failure) {
    if failure.code != lapsed_code { fail failure }
    fail calls.invalid("This invitation has ended. Ask a supervisor for a new one.")
  }
}
