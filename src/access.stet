// Who is calling, and which rows they may reach.
import json { Json }
import server/auth
import server/http
import server/members
import server/members_sql

// In order of rank, since the library knows a role by its number. Each includes those before it.
pub type Role = staff | operator | admin
pub Role is Json

pub type Admin = http.Staff<Text>

pub const accounts = members_sql.Accounts { options: members.Options { lifetime: 168h } }

pub fn sign_in(request: http.SignInRequest) -> auth.SignIn<Text> {
  members_sql.identify_caller(request, accounts)
}
