// Who may do what, where a handler's first parameter doesn't settle it.
import error
import server/http { Staff }
import ./roles { Role }

pub fn require_administrator(caller: Staff<Text>) {
  if caller.role < Role.administrator.level {
    fail error.forbidden("only an administrator may do that")
  }
}
