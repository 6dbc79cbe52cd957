// What each kind of member may do.
import json { Json }

// The member library stores a role as its rank. A higher rank doesn't include the lower ones here,
// since a screener mustn't do an authenticator's work.
pub table Role  | rank: Int {
  seller        | 0
  authenticator | 1
  screener      | 2
  admin         | 3
}

pub Role is Json

pub fn role_of(rank: Int) -> Role {
  Role.all.first_where(role => role.rank == rank) else panic("only a Role's rank is ever stored")
}

// What a member may do beyond selling, which everyone may.
pub type Duty = screen | authenticate | configure

pub table Role.has_duty(self, duty: Duty) -> Bool {
  :admin         | :screen or :configure => true
  :screener      | :screen               => true
  :authenticator | :authenticate         => true
  _              | _                     => false
}
